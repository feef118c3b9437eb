/* Most steps fit in this, so the Done button stays where her hand is. */
.step, .door-open { --card-height: 27rem; --card-gap: 0.75rem }

.step {
  display: grid;
  grid-template: "title title" "action lines" 1fr "action result" / minmax(0, 3fr) minmax(0, 2fr);
  gap: var(--card-gap) 1.25rem;
  min-height: var(--card-height);
}

/* The scroll margin keeps it clear of the door bar, which sticks to the top. */
header { grid-area: title; display: flex; align-items: center; gap: 0.75rem; scroll-margin-top: 6rem }
h2, p { margin: 0 }
.step-number {
  flex: none;
  width: 3.5rem;
  padding: 0.3rem 0;
  border-radius: 10px;
  background: var(--interior);
  color: var(--frost);
  font-size: 0.75rem;
  line-height: 1.1;
  text-align: center;
}
.step-number b { display: block; font-size: 1.75rem }

.action { grid-area: action; display: grid; align-items: center; border-radius: 8px; background: var(--interior) }
.result { grid-area: result; align-self: end; margin: 0 }
figcaption { margin: 0 0 0.25rem }

.lines { grid-area: lines; display: grid; gap: 0.4rem; align-content: start; margin: 0; padding: 0 }
li { display: flex; gap: 0.5rem; margin: 0; line-height: 1.35 }
li:not(.muted) { font-weight: 600 }
li :global(svg) { flex: none; width: 1.4rem; height: 1.4rem; padding: 0.2rem; border-radius: 50%; background: var(--tone, #cfdfe6); color: var(--cabinet) }
.word { white-space: nowrap }
.to-pull { --tone: var(--pull) }
.to-move { --tone: var(--move) }
.to-load { --tone: var(--load) }

@media (max-width: 44rem) {
  .step { grid-template: "title" "lines" "action" "result" 1fr / minmax(0, 1fr); padding: 0.6rem }
  .result { max-width: 19rem }
}

/* The rest of this file is the whole of the layout with the door open. */

/* The buttons stick to the foot of the screen. With the door open they can't leave their track, which starts after the last line. */
.step-screen, .track { display: contents }
.door-open {
  /* That's the height of Actions, rounded up: a button of 3.25rem, with 0.6rem above and below. */
  --buttons-height: 4.5rem;
  flex: 1;
  display: grid;
  /* These are the card's rows, and then one for the buttons. */
  grid-template: auto auto minmax(min-content, 1fr) var(--buttons-height) / minmax(0, 1fr);
  row-gap: var(--card-gap);
  min-height: calc(var(--card-height) + var(--card-gap) + var(--buttons-height));
}
.door-open .step { grid-area: 1 / 1 / -2; grid-template-rows: subgrid; row-gap: normal }
.door-open .track { grid-area: 3 / 1 / -1; display: flex; flex-direction: column; pointer-events: none }
.track > :global(*) { pointer-events: auto }

/* The card has one column here, and so four rows. */
@media (max-width: 44rem) {
  .door-open { grid-template-rows: auto auto auto 1fr var(--buttons-height); row-gap: 0.4rem }
}

/* The page has one column up to 62rem wide, and a phone that's over 52rem tall has room already. */
@media (max-width: 62rem) and (max-height: 52rem) {
  /* The step fills the screen below the door bar, which takes about 4rem. */
  .door-open { min-height: calc(100svh - 4rem) }
  /* At 390 × 664 these two are about equal, and leave room for the sample's longest step. */
  .door-open .action :global(.cutaway) { max-height: max(23svh, 9.5rem) }
}

/* The page's frame, from app.stet, gives up its room too. The machine's name and the stages come after the step. */
@media screen and (max-width: 62rem) and (max-height: 52rem) {
  :global(.top):has(+ :global(*) .door-open) { min-height: 2.5rem }
  :global(.top):has(+ :global(*) .door-open) :global(p) { display: none }
  :global(.workspace):has(.door-open) { padding-top: 0.4rem }
  :global(main):has(.door-open) { gap: 0.4rem }
  :global(main):has(.door-open) > :global(:is(.here, nav)) { order: 1 }
}
