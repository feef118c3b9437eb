// The whole machine from the front, with a dot for each pack in the color of its day.
import ./pack_art { DateLabel, Food, day_color }
import ./refill { Row, coils, pack_count }
import ./shelves { Shelf, Spiral, spirals_per_shelf }

// `rows` has a row for each spiral, and `lit` has the spirals that she's working on.
pub view MachineFront(rows: List<Row>, lit: List<Spiral> = [], is_open: Bool = false) {
  live packs = rows.sum(row => pack_count(row)).with_noun("pack", "packs")
  live door = if is_open { "open" } else { "shut" }

  <svg
    class="machine"
    class.open={is_open}
    viewBox="0 0 330 560"
    role="img"
    aria-label="The machine holds {@packs}, and its door is {@door}"
  >
    <ellipse cx="175" cy="546" rx="152" ry="9" fill="#00000022"/>
    <path d="M48 530 h30 v16 h-30 Z M272 530 h30 v16 h-30 Z" fill="#06171f"/>
    <rect class="body" x="26" y="6" width="298" height="530" rx="16"/>
    <text class="sign" x="175" y="39">"FRESH FOOD"</text>
    <rect class="interior" x="38" y="56" width="232" height="404" rx="6"/>
    for spiral in Spiral.all {
      <Slot spiral={spiral} row={rows[Int(spiral)]} is_lit={lit.has(spiral)}/>
    }
    <Controls/>
    <g class="mist">
      for puff in 0..6 {
        <ellipse
          cx={70 + puff * 34}
          cy="410"
          rx="44"
          ry="24"
          style.animation-delay="{puff * -1100}ms"
        />
      }
    </g>
    <g class="door">
      <rect x="38" y="56" width="232" height="404" rx="6"/>
      <path d="M150 58 h50 L40 330 v-85 Z M214 58 h14 L40 378 v-24 Z" fill="#ffffff0d"/>
      <path d="M270 220 v76" stroke="#eaf7fb" stroke-width="7" stroke-linecap="round"/>
    </g>
  </svg>
}

view Slot(spiral: Spiral, row: Row, is_lit: Bool) {
  live x = 79 + Int(spiral) % spirals_per_shelf * 75
  live y = 126 + Int(spiral.shelf) * 99

  <g class="slot" class.lit={is_lit} transform="translate({@x} {@y})">
    <rect class="glow" x="-36" y="-64" width="72" height="95" rx="6"/>
    <path class="ring" d="M4 -1 a25 25 0 1 1 18 -14"/>
    if row.filter_map(held => held).first() is some(use_by) {
      <g transform="scale(0.62)"><Food spiral={spiral}/><DateLabel use_by={use_by}/></g>
    }
    <rect x="-34" width="68" height="29" rx="3" fill="#0a212d"/>
    <text y="13">{spiral.label}</text>
    for coil in 0..coils {
      <circle
        cx={coil * 10 - 25}
        cy="21"
        r="3.6"
        fill={if row.get(coil) is some(some(day)) { day_color(day) } else { "#27495a" }}
      />
    }
  </g>
}

view Controls() {
  <rect x="282" y="110" width="32" height="20" rx="3" fill="#8fdcf2"/>
  for button in 0..12 {
    <rect
      x={282 + button % 3 * 12}
      y={142 + button / 3 * 13}
      width="8"
      height="8"
      rx="2"
      fill="#527385"
    />
  }
  <rect x="284" y="208" width="28" height="34" rx="4" fill="#06171f"/>
  <rect x="62" y="476" width="184" height="42" rx="6" fill="#06171f"/>
  <path d="M124 488 h60" stroke="#527385" stroke-width="4" stroke-linecap="round"/>
}
