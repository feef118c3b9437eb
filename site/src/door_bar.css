.door-bar {
  --tone: var(--ice);
  position: sticky;
  top: 0.25rem;
  z-index: 5;
  display: flex;
  align-items: center;
  gap: clamp(0.6rem, 2.5vw, 1.5rem);
  padding: 0.55rem clamp(0.6rem, 2vw, 1rem);
  border-radius: 14px;
  background: var(--cabinet);
  color: var(--frost);
  font-variant-numeric: tabular-nums;
  white-space: nowrap;
}
.low { --tone: var(--move) }
.phase-overdue { --tone: #fff; background: #b3261e }

p { margin: 0 }
.caption { font-size: 0.75rem }
.timer { color: var(--tone); font-size: clamp(2rem, 6vw, 2.6rem); font-weight: 700; line-height: 1 }

.allowance { flex: 1; min-width: 0 }
.allowance p { display: flex; flex-wrap: wrap; justify-content: space-between; gap: 0 0.5rem }
.door-state { display: flex; align-items: center; gap: 0.25rem }
.gauge { height: 10px; margin-top: 0.3rem; overflow: hidden; border-radius: 5px; background: #ffffff26 }
.gauge div { height: 100%; background: var(--tone); transition: width 0.5s linear }
button { min-height: 2.75rem; padding-inline: 0.6rem; background: #ffffff22; color: inherit }
