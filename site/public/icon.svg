<svg xmlns="http://www.w3.org/2000/svg" viewBox="0 0 64 64">
  <g fill="#a9a5a6" stroke="#3a2a22" stroke-width="3" stroke-linejoin="round">
    <path d="M21 30Q10 14 17 2q12 9 12 26zM36 28q6-17 22-20 0 14-15 24z"/>
    <ellipse cx="32" cy="40" rx="15" ry="17"/>
    <ellipse cx="32" cy="52" rx="15" ry="10" fill="#f8eee0"/>
    <path d="M26 36v1M38 36v1M27 51v1M37 51v1" stroke-width="4" stroke-linecap="round"/>
  </g>
</svg>
