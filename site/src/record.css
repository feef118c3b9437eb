.verdict { padding: 1rem 1.25rem; border-radius: 14px; background: #b3261e; color: #fff; overflow-wrap: anywhere; print-color-adjust: exact }
.verdict.signed { background: #17694e }
.verdict h2 { display: flex; align-items: center; gap: 0.5rem; margin: 0; color: inherit }
.verdict p { margin: 0.25rem 0 0; color: inherit }
