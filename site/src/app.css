.top {
  display: flex;
  align-items: center;
  gap: clamp(0rem, 4vw - 1rem, 1rem);
  min-height: 3.25rem;
  padding-inline: max(1rem, 50% - 37rem);
  background: var(--cabinet);
  color: var(--frost);
}
.top h1 { display: flex; align-items: center; gap: 0.5rem; margin: 0; font-size: 1.2rem; color: var(--ice) }
.top p { margin: 0; color: var(--steel) }

.workspace {
  display: grid;
  grid-template: "machine work" / 19rem minmax(0, 1fr);
  gap: 2.5rem;
  align-items: start;
  max-width: 76rem;
  margin-inline: auto;
  padding: 1rem;
}
main { grid-area: work; display: flex; flex-direction: column; gap: 0.75rem }
main > :global(p) { margin: 0 }
.here { display: flex; align-items: center; justify-content: space-between; gap: 0.5rem; font-size: 1.15rem; line-height: 1.2 }
.here button { flex: none; min-height: 2.5rem; border: 1px solid #7d9aa888; background: var(--panel) }
aside { grid-area: machine; position: sticky; top: 1rem }

dl { display: flex; justify-content: space-around; margin: 0.75rem 0 0 1.25rem; text-align: center }
dl div { display: block }
dt { color: var(--muted-foreground); font-size: 0.85rem }
dd { margin: 0; font-size: 1.15rem; font-weight: 700 }

/* step_screen.css tightens this frame on a phone while the door is open. */
@media (max-width: 62rem), print {
  .workspace { grid-template: "work" "machine" / minmax(0, 1fr); padding: 0.75rem 0.5rem }
  main { min-height: calc(100svh - 4rem) }
  aside { position: static; width: min(100%, 18rem); margin-inline: auto }
}

@media print { .top, .here, aside { display: none } }
