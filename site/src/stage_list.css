nav { margin: 0 }
ol { display: flex; gap: 4px; margin: 0; padding: 0; list-style: none }
li { flex: 1 1 auto; margin: 0 }
li::before { content: none }

button {
  width: 100%;
  padding: 0.35rem 0;
  border-top: 5px solid #7d9aa855;
  border-radius: 0;
  color: var(--muted-foreground);
  font-size: clamp(0.72rem, 2.5vw, 0.9rem);
  text-align: start;
  white-space: nowrap;
  opacity: 1;
}
.past button { border-color: var(--primary); color: var(--primary-text) }
button[aria-current="step"] { border-color: var(--primary); color: var(--foreground); font-weight: 700 }

@media print { nav { display: none } }
