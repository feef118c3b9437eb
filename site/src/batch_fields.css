.batch { position: relative; display: grid; grid-template-columns: 2.75rem auto minmax(0, 1fr) auto; gap: 0.3rem; align-items: center }
.batch :global(input) { width: 100%; min-width: 0; scroll-margin-top: 30vh }
.batch :global(input)[aria-invalid="true"] { border-color: #d9372d; outline: 2px solid #d9372d; outline-offset: 0 }

/* It takes no room, since it comes and goes as she presses a button, and mustn't move that. */
.slip { display: none; position: absolute; top: calc(100% + 0.3rem); z-index: 1; padding: 0.3rem 0.6rem; border-radius: 6px; background: #b3261e; color: #fff; pointer-events: none }
:global(input):focus + .slip { display: block }
