.spiral {
  display: grid;
  grid-template: "about about drawing" "counter level drawing" / auto 1fr minmax(0, 32rem);
  gap: 0.5rem 1rem;
  align-items: center;
  padding: 0.5rem 0.5rem 0.5rem 1rem;
}
.about { grid-area: about; display: flex; flex-wrap: wrap; align-items: baseline; gap: 0.25rem 0.75rem }
.about > :global(h3) { width: 100% }
.drawing { grid-area: drawing }

.counter { grid-area: counter; display: flex; align-items: center }
.counter button { width: 2.75rem; height: 2.75rem; padding: 0; touch-action: manipulation }
.level { grid-area: level; display: flex; align-items: center; gap: 0.5rem; margin: 0; white-space: nowrap }
.level select { width: 4rem; height: 2.75rem }
output { width: 4rem; text-align: center }
output b { font-size: 1.5rem }

@media (max-width: 48rem) {
  .spiral { grid-template: "about counter" "about level" "drawing drawing" / 1fr auto; gap: 0.5rem; padding: 0.5rem }
  .level { justify-self: end }
}
