// Draws one pack of food, 60 wide and about 95 high, standing on the origin.
import ./labels
import ./refill { Day }
import ./shelves { Spiral }

// These are the colors of the day dots that kitchens use, starting on Monday.
const day_colors: [Literal; 7] = [
  "#6db8ff", "#ffe14d", "#ff7d7d", "#cf9f73", "#63d482", "#ffa94d", "#c3c7d1",
]

pub fn day_color(day: Day) -> Literal { day_colors[labels.date_of(day).weekday() - 1] }

pub view Food(spiral: Spiral) {
  match spiral.shape {
    :wedge => <Wedge filling={spiral.color}/>
    :wrap => <Wrap filling={spiral.color}/>
    :bowl => <Bowl filling={spiral.color}/>
    :pot => <Pot filling={spiral.color}/>
  }
}

pub view DateLabel(use_by: Day) {
  <g text-anchor="middle" font-weight="700" fill="#10222c">
    <rect x="-27" y="-43" width="54" height="39" rx="4" fill="#fff"/>
    <path d="M-27 -25 v-14 q0 -4 4 -4 h46 q4 0 4 4 v14 z" fill={day_color(use_by)}/>
    <text y="-29" font-size="14">{labels.weekday(use_by)}</text>
    <text class="date" y="-9.5" font-size="14">{labels.day_and_month(use_by)}</text>
  </g>
}

view Wedge(filling: Literal) {
  <path d="M-30 0 V-96 H-20 L30 -42 V0 Z" fill="#c79a62"/>
  <path d="M-26 -46 V-91 H-22 L20 -46 Z" fill="#fff3d9"/>
  <path d="M-26 -84 L9 -46 H-3 L-26 -71 Z" fill={filling}/>
  <path d="M-25 -70 q7 1 7 8 q7 0 7 7 q7 0 7 8" fill="none" stroke="#5aa84a" stroke-width="3"/>
}

view Wrap(filling: Literal) {
  <path d="M-22 -30 V-86 L22 -70 V-30 Z" fill="#ebcd96"/>
  <path d="M-22 -70 Q0 -50 22 -54" fill="none" stroke="#cfa869" stroke-width="2"/>
  <g transform="translate(0 -78) rotate(20)">
    <ellipse rx="23.5" ry="13" fill="#fbeac4"/>
    <ellipse rx="18" ry="9" fill={filling}/>
    <circle cx="-8" cy="-1" r="3.5" fill="#fff3d9"/>
    <circle cx="2" cy="3" r="3" fill="#3f8d3a"/>
    <circle cx="9" cy="-2" r="3" fill="#fff3d9"/>
  </g>
  <path d="M-29 0 V-50 H29 V0 Z" fill="#3d8b80"/>
}

view Bowl(filling: Literal) {
  <path d="M-29 -50 Q-29 -82 0 -82 Q29 -82 29 -50 Z" fill="#d9f2fa44" stroke="#d9f2fa99"/>
  <circle cx="-15" cy="-56" r="11" fill="#8ccb5e"/>
  <circle cx="15" cy="-57" r="11" fill={filling}/>
  <circle cx="-1" cy="-62" r="13" fill={filling}/>
  <circle cx="-11" cy="-60" r="4" fill="#e5493a"/>
  <rect x="2" y="-68" width="7" height="7" rx="1" fill="#fffaf0"/>
  <path d="M-31 -52 H31 L28 0 H-28 Z" fill="#c79a62"/>
  <rect x="-32" y="-53" width="64" height="5" rx="2" fill="#e8cfa6"/>
}

view Pot(filling: Literal) {
  <path d="M-30 -78 H30 L28 0 H-28 Z" fill="#fdf6e9"/>
  <path d="M-30 -72 H30 V-56 q-7.5 7 -15 0 t-15 0 t-15 0 t-15 0 Z" fill={filling}/>
  <rect x="-32" y="-84" width="64" height="8" rx="3" fill="#bfe3ee"/>
}
