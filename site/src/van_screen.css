.crates { display: grid; grid-template-columns: repeat(auto-fill, minmax(17rem, 1fr)); gap: 0.5rem }
.crate { display: flex; flex-direction: column; gap: 0.4rem; padding: 0.6rem }
.batch { display: grid; grid-template-columns: 2.75rem auto minmax(0, 1fr) auto; gap: 0.3rem; align-items: center }
.batch input { width: 100%; min-width: 0 }
.verdict { display: flex; flex-wrap: wrap; align-items: center; gap: 0.3rem; margin-top: auto }
