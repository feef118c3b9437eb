.machine { display: block; width: 100%; overflow: visible }
text { fill: var(--frost); font-size: 12px; font-weight: 700; text-anchor: middle }
.body { fill: var(--cabinet); stroke: #2c5468; stroke-width: 2 }
.sign { fill: var(--ice); font-size: 18px; letter-spacing: 6px }
.interior { fill: var(--interior) }
.ring { fill: none; stroke: #dbe8ee; stroke-width: 2.5; stroke-linecap: round }

.glow { fill: #8fdcf240; stroke: var(--ice); stroke-width: 2; opacity: 0; transition: opacity 0.25s }
.lit .glow { opacity: 1 }

.door { transform-origin: 38px 258px; transition: transform 0.6s ease-in-out }
.door rect { fill: #8fdcf20d; stroke: var(--steel); stroke-width: 4; vector-effect: non-scaling-stroke }
.open .door { transform: scaleX(-0.16) skewY(6deg) }
.open .door rect { fill: #8fdcf277 }

.mist { display: none; fill: #bfeaf7; filter: blur(10px) }
.open .mist { display: inline }
.mist ellipse { opacity: 0; animation: spill 3s linear infinite }

@keyframes spill {
  35% { opacity: 0.5 }
  to { transform: translateY(130px) }
}

@media (prefers-reduced-motion: reduce) {
  .door { transition: none }
  .mist ellipse { animation: none }
}
