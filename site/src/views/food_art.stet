// One piece of each food, about 44 units across and centered on the origin.
import ../food { Food }

pub view FoodArt(food: Food) {
  <g
    class="food-{food.name}"
    stroke="#3a2a22"
    stroke-width="1.8"
    stroke-linejoin="round"
    stroke-linecap="round"
  >
    match food {
      :hay => <Bale/>
      :carrots => <Carrot/>
      :thistles => <Thistle/>
    }
  </g>
}

pub view FoodIcon(food: Food) {
  <svg class="food-icon" viewBox="-24 -24 48 48" aria-hidden="true"><FoodArt food={food}/></svg>
}

view Bale() {
  <path
    fill="none"
    stroke="#b98416"
    d="M-19-6l-4-3M-19 5l-4 2M19-4l4-3M19 7l4 2M-2-14l-2-5M2-14l3-4"
  />
  <rect fill="#f3cb52" x="-19" y="-14" width="38" height="29" rx="6"/>
  <path fill="none" stroke="#c9961f" d="M-15-7h10M0-6h14M-13 1h17M8 2h7M-15 9h8M-2 9h14"/>
  <path fill="none" stroke="#8a4a22" stroke-width="2.4" d="M-8-13v27M8-13v27"/>
}

view Carrot() {
  <g transform="rotate(38)">
    <path
      fill="#58a345"
      d="M0-10C-10-13-13-20-11-24Q-6-23-4-19Q-4-26 0-28Q4-26 4-19Q6-23 11-24C13-20 10-13 0-10z"
    />
    <path fill="#f4812c" d="M0-13C14-13 11 4 2 25Q0 28-2 25C-11 4-14-13 0-13z"/>
    <path fill="none" stroke="#b04f12" d="M-8-3h6M2 4h5M-4 12h4"/>
  </g>
}

view Thistle() {
  <path fill="#4f8f68" d="M0 22l-10-1 2-3-9-2 3-3-7-6 13 2L0 14l8-5 13-2-7 6 3 3-9 2 2 3z"/>
  <path fill="#b06fd0" d="M-6-1l-11-14 8 2-1-8 7 5 3-7 3 7 7-5-1 8 8-2L6-1z"/>
  <ellipse fill="#7db58a" cy="6" rx="10" ry="9.5"/>
  <path fill="none" stroke="#35694b" d="M-6 3l3 3 3-3 3 3 3-3M-3 9l3 3 3-3"/>
}
