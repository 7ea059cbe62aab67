/* The gavels start out wider than a small phone. */
.results { flex: 1; overflow-x: clip; padding: 1.2rem .5rem 2rem; background: radial-gradient(70rem 34rem at top, var(--wall), transparent) }

header { display: grid; justify-items: center; gap: .7rem; text-align: center }
header :global(.gavels) { font-size: 1.8rem; animation: award .6s }
h2 { outline: none; font-size: clamp(1.6rem, 5vw, 2.4rem); line-height: 1.1 }
dl { display: flex; flex-wrap: wrap; justify-content: center; gap: .3rem clamp(1.2rem, 5vw, 3rem); margin: 0 }
dt { color: var(--faded); font-size: .8rem }
dd { margin: 0; color: var(--brass); font: 700 1.6rem var(--font-heading) }
.record { color: var(--faded) }
.beaten { color: var(--brass); font: italic 700 1.2rem var(--font-heading) }
.choices { display: flex; flex-wrap: wrap; justify-content: center; gap: .5rem }

.secrets { display: flex; flex-wrap: wrap; justify-content: center; gap: 1rem; margin-top: .8rem }
.secret { display: grid; grid-template: auto 1fr / 100%; flex: 1 1 18rem; max-width: 23.75rem; min-width: 0 }
.secret > :global(.figure) { justify-self: center; height: 8.5rem }
.paper { display: flex; flex-direction: column; padding: .7rem .8rem; text-align: center }
h3 { font-size: 1.2rem }
.tally, .guess { color: var(--pencil); font-size: .85rem }
.guess { flex: 1; padding-bottom: .5rem; border-bottom: 3px double var(--ruling); font-weight: 600 }
.right { color: var(--yes) }
.wrong { color: var(--no) }

@keyframes award { from { opacity: 0; scale: 2 } }
