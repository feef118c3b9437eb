.crates { display: grid; grid-template-columns: repeat(auto-fill, minmax(min(17rem, 100%), 1fr)); gap: 0.5rem }
h2:focus { outline: none }
.crate { display: flex; flex-direction: column; gap: 0.4rem; padding: 0.6rem }
.verdict { display: flex; flex-wrap: wrap; align-items: center; gap: 0.3rem; margin-top: auto }
