// The scenery. It reaches well past the scene's 800 by 400, so that it fills a wide window.

pub view Meadow() {
  <circle class="sun" r="34"/>
  <g class="clouds">
    for (x, y) in [(-120, 120), (250, 150), (560, 105), (880, 150)] key x {
      <path d="M{x} {y}a17 17 0 0 1 9-31a25 25 0 0 1 47-7a20 20 0 0 1 16 38z"/>
    }
  </g>
  <path class="far" d="M-500 230Q-300 160-150 205T100 195T380 215T700 190T1300 220V400H-500z"/>
  for (x, y) in [(-90, 232), (28, 240), (282, 236), (540, 240), (772, 226), (880, 232)] key x {
    <path class="tree" d="M{x} {y}v-14c-22-2-16-44 3-44s25 42 3 44v14z"/>
  }
  <path class="near" d="M-500 250Q-100 215 150 240T620 238T1300 250V400H-500z"/>
  <g class="fence">
    <path d="M-500 252H1300M-500 270H1300"/>
    for post in -10..26 { <path d="M{post * 50 + 25} 241v44"/> }
  </g>
  <path class="grass" d="M-500 284Q400 268 1300 284V400H-500z"/>
  <ellipse class="dust" cx="400" cy="372" rx="390" ry="42"/>
  <Bunting/>
}

view Bunting() {
  for swag in -1..3 {
    <g transform="translate({swag * 400} 0)">
      <path class="string" d="M0 0Q200 72 400 0"/>
      for flag in -5..=5 {
        <path
          class="flag-{(flag + 5) % 4}"
          d="M-12 0h24l-12 24z"
          transform="translate({200 + flag * 33} {36 - flag * flag}) rotate({flag * -3})"
        />
      }
    </g>
  }
}
