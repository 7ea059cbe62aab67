.gavels { display: inline-flex; gap: .25em }
.gavels span { display: grid; place-items: center; width: 1.7em; aspect-ratio: 1; border: 1px dashed; border-radius: 50%; opacity: .45 }
.gavels .won { border: 0; background: var(--brass); color: var(--ink); opacity: 1 }
.gavels :global(svg) { width: 1em; height: 1em }
