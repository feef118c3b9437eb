h3 { display: flex; align-items: center; gap: 0.5rem; font-size: 1rem }
.code { padding: 0.15rem 0.45rem; border-radius: 6px; background: var(--interior); color: var(--frost) }

.shelves { gap: 0 }
.shelves :global([role="tab"]) { flex: 1; justify-content: center; min-height: 2.75rem; padding-inline: 0 }
.shelf { display: grid; gap: 0.5rem; margin: 0; padding: 0 }

.figures { display: grid; grid-template-columns: repeat(auto-fit, minmax(6rem, 1fr)); gap: 0.75rem; margin: 0 }
dt { color: var(--muted-foreground); font-size: 0.9rem }
dd { margin: 0; font-size: clamp(1.3rem, 4vw, 1.7rem); font-weight: 700; line-height: 1.2 }

.no-sales { margin: 0; font-weight: 700 }

.actions {
  position: sticky;
  bottom: 0;
  z-index: 5;
  display: flex;
  gap: 0.5rem;
  margin-top: auto;
  padding-block: 0.6rem;
  background: var(--page);
}
.actions :global(button) { min-height: 3.25rem; padding-inline: clamp(0.5rem, 3vw, 1.25rem); font-size: 1.05rem; touch-action: manipulation }
.actions :global(button:not(.primary)) { border: 1px solid #7d9aa888; background: var(--panel) }
.actions :global(.primary) { flex: 1; font-weight: 700 }

@media print { .actions { display: none } }
