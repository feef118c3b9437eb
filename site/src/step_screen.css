.step {
  display: grid;
  grid-template: "title title" "action lines" 1fr "action result" / minmax(0, 3fr) minmax(0, 2fr);
  gap: 0.75rem 1.25rem;
  /* Most steps fit in this, so the Done button stays where her hand is. */
  min-height: 27rem;
}

header { grid-area: title; display: flex; align-items: center; gap: 0.75rem; scroll-margin-top: 6rem }
h2, p { margin: 0 }
.step-number {
  flex: none;
  width: 3.5rem;
  padding: 0.3rem 0;
  border-radius: 10px;
  background: var(--interior);
  color: var(--frost);
  font-size: 0.75rem;
  line-height: 1.1;
  text-align: center;
}
.step-number b { display: block; font-size: 1.75rem }

.action { grid-area: action; display: grid; align-items: center; border-radius: 8px; background: var(--interior) }
.result { grid-area: result; align-self: end; margin: 0 }
figcaption { margin: 0 0 0.25rem }

.lines { grid-area: lines; display: grid; gap: 0.4rem; align-content: start; margin: 0; padding: 0 }
li { display: flex; gap: 0.5rem; margin: 0; line-height: 1.35 }
li:not(.muted) { font-weight: 600 }
li :global(svg) { flex: none; width: 1.4rem; height: 1.4rem; padding: 0.2rem; border-radius: 50%; background: var(--tone, #cfdfe6); color: var(--cabinet) }
.word { white-space: nowrap }
.to-pull { --tone: var(--pull) }
.to-move { --tone: var(--move) }
.to-load { --tone: var(--load) }

/* The buttons stick to the foot of the screen. With the door open they can't leave their track, which starts after the last line. */
.step-screen, .track { display: contents }
.door-open { flex: 1; display: grid; grid-template: auto auto minmax(min-content, 1fr) 4.5rem / minmax(0, 1fr); row-gap: 0.75rem; min-height: 32.25rem }
.door-open .step { grid-area: 1 / 1 / -2; grid-template-rows: subgrid; row-gap: normal }
.door-open .track { grid-area: 3 / 1 / -1; display: flex; flex-direction: column; pointer-events: none }
.track > :global(*) { pointer-events: auto }

@media (max-width: 44rem) {
  .step { grid-template: "title" "lines" "action" "result" 1fr / minmax(0, 1fr); padding: 0.6rem }
  .result { max-width: 19rem }
  .door-open { grid-template-rows: auto auto auto 1fr 4.5rem; row-gap: 0.4rem }
}

@media (max-width: 62rem) and (max-height: 52rem) {
  .door-open { min-height: calc(100svh - 4rem) }
  .door-open .action :global(.cutaway) { max-height: max(23svh, 9.5rem) }
}
