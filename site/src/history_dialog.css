.history { width: min(52rem, 100vw - 1rem); max-width: none; background: var(--page) }
.past { display: flex; flex-wrap: wrap; align-items: center; gap: 0.25rem 1rem; width: 100% }
select { width: 100%; min-width: 0 }
.buttons button { border: 1px solid #7d9aa888; background: var(--panel) }

@media print { .buttons { display: none } }
