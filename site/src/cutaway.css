.cutaway {
  display: block;
  width: 100%;
  border-radius: 8px;
  background: var(--interior);
  print-color-adjust: exact;
}

text { text-anchor: middle; font-weight: 700 }
.glass { fill: #8fdcf288 }
.end { fill: var(--ice); font-size: 11px; letter-spacing: 2px }
.coil { fill: var(--frost); font-size: 15px }
.tray, .motor { fill: #0a212d }
.wire { fill: none; stroke: #e4eef2; stroke-width: 3.5; stroke-linecap: round }
.wire.far { stroke: #628697; stroke-width: 2.5 }

.pack { --tone: transparent; transition: translate 0.3s }
.is-pulling { --tone: var(--pull) }
.is-loading { --tone: var(--load) }
.is-moving { --tone: var(--move) }
.halo { fill: var(--tone); fill-opacity: 0.18; stroke: var(--tone); stroke-width: 2 }
.arrow { fill: none; stroke: var(--tone); stroke-width: 5; stroke-linecap: round; stroke-linejoin: round }
.is-moving .arrow { stroke-width: 3 }

.is-pulling .body, .is-loading .body { translate: 0 -76px }
.is-pulling .body { animation: lift 0.5s ease-out }
.is-loading .body { animation: lower 0.5s ease-out }

@keyframes lift { from { translate: 0 0 } }
@keyframes lower { from { translate: 0 -130px } }

@media (prefers-reduced-motion: reduce) {
  .pack { transition: none }
  .pack .body { animation: none }
}
