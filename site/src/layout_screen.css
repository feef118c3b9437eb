article.panel { display: grid; grid-template-columns: 1fr minmax(0, 32rem); gap: 0.5rem 1rem; align-items: center; padding: 0.5rem 0.5rem 0.5rem 1rem }
p { margin: 0.25rem 0 0 }

@media (max-width: 48rem) { article.panel { grid-template-columns: 1fr; padding: 0.5rem } }
