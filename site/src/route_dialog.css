.route { width: min(44rem, 100vw - 1rem); max-width: none; --edge: clamp(0.75rem, 3vw, 1.5rem); padding: var(--edge) var(--edge) 0; background: var(--page) }
/* The van's button sticks to the dialog's foot, and its crates would show through any padding there. */
.stack { padding-bottom: var(--edge) }
h2 { margin: 0 }
button { min-height: 2.75rem }
button:not(.primary) { border: 1px solid #7d9aa888; background: var(--panel) }

ul { display: grid; grid-template-columns: minmax(0, 1fr); gap: 0.5rem; margin: 0; padding: 0; list-style: none; outline: none }
.stop { display: flex; flex-wrap: wrap; align-items: center; gap: 0.5rem 1rem; margin: 0; padding: 0.6rem 0.75rem }
.chosen { border-color: var(--primary); box-shadow: 0 0 0 1px var(--primary) }
.about { flex: 1 1 14rem; display: flex; flex-wrap: wrap; align-items: center; gap: 0.25rem 0.75rem; min-width: 0 }
.expiry { flex-basis: 100%; display: flex; gap: 0.4rem; margin: 0; font-weight: 600 }
.expiry :global(svg) { flex: none; margin-top: 0.2em }
.buttons { display: grid; grid-auto-flow: column; grid-auto-columns: 1fr; gap: 0.4rem }
.buttons button { padding-inline: 0.6rem }

.entry { display: flex; flex-flow: row wrap; align-items: end; gap: 0.4rem; width: 100%; max-width: none }
.entry label { flex: 1 1 7rem; min-width: 0 }
.entry :global(input) { min-height: 2.75rem }
.entry button { align-self: end }
.refusal { width: 100%; margin: 0 }

/* A phone has no room for four buttons in a row, or for a whole date beside two. */
@media (max-width: 26rem) {
  .buttons:has(> :nth-child(4)) { flex: 1 1 100%; grid-auto-flow: row; grid-template-columns: 1fr 1fr }
  .entry label:has(:global([type="date"])) { flex-basis: 100% }
}
