// One lane of a tray. It mirrors its spiral, with a gap wherever an old pack will be.
import ./pack_art { DateLabel, Food }
import ./refill { Refill, coils }
import ./shelves { Spiral }

pub view TrayLane(spiral: Spiral, refill: Refill) {
  // The words beside the drawing say all that it does.
  <svg class="lane" viewBox="0 -108 524 140" aria-hidden="true">
    <text class="end" transform="translate(20 -36) rotate(-90)">"FRONT"</text>
    <path class="tray" d="M28 -34 h7 V0 H489 V-34 h7 V16 q0 6 -6 6 H34 q-6 0 -6 -6 Z"/>
    for coil in 0..coils {
      <g class="place" transform="translate({76 + coil * 74} 0)">
        <text class="number" y="16">{coil + 1}</text>
        if refill.packs.get(coil) is some(pack) {
          if pack.is_new() {
            <Food spiral={spiral}/>
            <DateLabel use_by={pack.use_by}/>
          } else {
            <rect class="gap" x="-29" y="-62" width="58" height="58" rx="6"/>
            <text y="-28">"gap"</text>
          }
        }
      </g>
    }
  </svg>
}
