.notice { display: grid; grid-template-columns: clamp(4.5rem, 18vw, 9rem) minmax(0, 1fr); gap: clamp(0.75rem, 3vw, 2rem); align-items: center; padding: clamp(0.75rem, 3vw, 1.5rem) }
.notice :global(button) { width: 100%; min-height: 3.25rem; font-size: 1.05rem; font-weight: 700 }
.stack { max-width: 34rem }
input { height: auto; font-size: 1.5rem; font-weight: 700 }

.emblem { display: grid; place-items: center; aspect-ratio: 1; border-radius: 50%; background: var(--interior); color: var(--ice) }
.emblem :global(svg) { width: 50%; height: 50% }
.urgent { border: 3px solid #b3261e }
.urgent .emblem, .urgent :global(button) { background: #b3261e; color: #fff }

.ring { width: 100% }
.ring circle { fill: none; stroke: #7d9aa844; stroke-width: 10 }
.ring .remaining { stroke: var(--primary); rotate: -90deg; transform-origin: center; transition: stroke-dasharray 0.25s linear }
.ring text { fill: currentColor; font-size: 32px; font-weight: 700; text-anchor: middle }

.question { display: grid; gap: 0.6rem; padding: 0.75rem; border: 2px solid var(--primary) }
.question h2 { margin: 0; font-size: 1.15rem }
.answers { display: grid; grid-template-columns: 1fr 1fr; gap: 0.5rem }
.answers :global(button) { min-height: 3.25rem; padding-inline: 0.5rem; border: 1px solid #7d9aa888; font-weight: 700; white-space: normal }
