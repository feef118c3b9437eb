.verdict { padding: 1rem 1.25rem; border-radius: 14px; background: #b3261e; color: #fff; overflow-wrap: anywhere; print-color-adjust: exact }
.verdict.signed { background: #17694e }
.verdict h2 { display: flex; align-items: center; gap: 0.5rem; margin: 0; color: inherit }
.verdict p { margin: 0.25rem 0 0; color: inherit }

.door-log { display: grid; gap: 0.6rem; print-color-adjust: exact }
.door-log > * { margin: 0 }
.timeline { display: flex; height: 1.75rem; overflow: hidden; border-radius: 6px; background: #8fcfe3 }
.is-open { background: #f0b13c }
.is-over { background: #c9372c }
.is-shut { background: #8fcfe3 }
.legend { display: flex; flex-wrap: wrap; gap: 0 1rem; font-size: 0.85rem }
.legend i { display: inline-block; width: 0.7rem; height: 0.7rem; margin-inline-end: 0.35rem; border-radius: 2px }

.log { columns: 15rem; padding: 0; list-style: none }
.log li { margin: 0 }
.log b { display: inline-block; min-width: 2.5rem }
