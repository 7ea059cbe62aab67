.notebook { display: grid; grid-template-columns: 100%; align-content: start; padding: .6rem .8rem .8rem }

header { display: flex; justify-content: space-between; align-items: baseline; padding-bottom: .25rem; border-bottom: 3px double var(--ruling) }
h3 { font-size: 1rem; font-style: italic }
.fitting, .tally { color: var(--pencil); font-size: .85rem; font-weight: 600 }
.solved { color: var(--yes) }

.no-theory { padding: .6rem 0; color: var(--pencil); font: italic 1rem var(--font-heading); text-align: center }
details { margin: 0; padding: 0; border: 0 }
summary { padding: .2rem 0; color: var(--pencil); font-size: .85rem }
