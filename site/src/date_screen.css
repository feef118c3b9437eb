.days { display: grid; grid-template-columns: repeat(4, 1fr); gap: 0.5rem }
.day { display: grid; grid-template-columns: 1fr; gap: 0.2rem; padding: 0.7rem 0.9rem; text-align: start }
.day:hover { border-color: var(--primary) }
.day[aria-pressed="true"] { background: var(--interior); border-color: var(--ice); color: var(--frost) }
.day small { color: inherit; opacity: 0.75 }
.day b { font-size: 1.15rem }
.bar { display: flex; height: 6px; overflow: hidden; border-radius: 3px; background: #9db8c666 }
.pulled { background: #ef6a58 }
.loss { font-size: 0.9rem }

label { max-width: 14rem }
h3 { margin: 0.5rem 0 0 }

@media (max-width: 40rem) { .days { grid-template-columns: 1fr 1fr } }
