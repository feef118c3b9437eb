// One spiral from the side, with the glass on the left and the motor on the right.
import ./labels
import ./pack_art { DateLabel, Food }
import ./refill { coils }
import ./scenes { Drawn, Look }
import ./shelves { Spiral }

const pitch = 74

fn center_of(coil: Int) -> Int { 76 + coil * pitch }

table remark(look: Look) -> Str {
  :plain   => ""
  :pulling => " to pull"
  :moving  => " to move"
  :loading => " to load"
}

fn in_words(packs: [Drawn]) -> Text {
  if packs.is_empty() { return "empty" }
  packs
    .map(pack => "coil {pack.coil + 1} {labels.day_and_month(pack.use_by)}{remark(pack.look)}")
    .join(", ")
}

pub view Cutaway(spiral: Spiral, packs: List<Drawn>) {
  live top = if packs.any(pack => pack.look is :pulling | :loading) { -190 } else { -112 }
  live bottom = if packs.any(pack => pack.look == :moving) { 66 } else { 32 }

  <svg
    class="cutaway"
    viewBox="0 {@top} 524 {@bottom - @top}"
    role="img"
    aria-label="{spiral.label}: {in_words(packs)}"
  >
    <rect class="glass" x="6" y={@top} width="5" height={@bottom - @top}/>
    <text class="end" transform="translate(27 -46) rotate(-90)">"FRONT"</text>
    <Tray/>
    for coil in 0..coils {
      <path class="wire far" d="M{center_of(coil) - 36} -70 c30 0 42 69 72 69"/>
    }
    for pack in packs {
      <PackInCoil spiral={spiral} pack={pack}/>
    }
    for coil in 0..=coils {
      <path class="wire" d="M{center_of(coil) - 36} -70 c-6 0 4 69 -2 69"/>
    }
  </svg>
}

view Tray() {
  <rect class="motor" x="488" y="-80" width="28" height="84" rx="4"/>
  <text class="end" transform="translate(506 -40) rotate(-90)">"BACK"</text>
  <rect class="tray" x="34" width="482" height="22" rx="3"/>
  for coil in 0..coils {
    <text class="coil" x={center_of(coil)} y="16">{coil + 1}</text>
  }
}

view PackInCoil(spiral: Spiral, pack: Drawn) {
  <g class="pack is-{pack.look.name}" style.translate="{center_of(pack.coil)}px">
    <g class="body">
      <rect class="halo" x="-34" y="-102" width="68" height="102" rx="7"/>
      <Food spiral={spiral}/>
      <DateLabel use_by={pack.use_by}/>
    </g>
    if pack.look == :pulling { <path class="arrow" d="M0 -18 v-42 m-12 12 l12 -12 l12 12"/> }
    if pack.look == :loading { <path class="arrow" d="M0 -60 v42 m-12 -12 l12 12 l12 -12"/> }
    if pack.to is some(to) {
      // The ends are drawn in, so that one arrow's head doesn't cover the next one's tail.
      inset = if to > pack.coil { 10 } else { -10 }
      span = (to - pack.coil) * pitch - 2 * inset
      <path class="arrow" d="M{inset} 28 c0 38 {span} 38 {span} 0 m-7 9 l7 -9 l7 9"/>
    }
  </g>
}
