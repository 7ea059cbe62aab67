.foyer { min-height: 100dvh; padding-bottom: 2rem }

.damaged { padding: .6rem 1rem; background: var(--paper); color: var(--no); font: italic 700 1.1rem/1.25 var(--font-heading); text-align: center; text-wrap: balance }

header { position: relative; isolation: isolate; padding-top: clamp(1.2rem, 5vh, 3rem); border-bottom: 3px solid var(--old-brass); text-align: center }
header :global(.wall) { position: absolute; z-index: -1; inset: 0; width: 100%; height: 100% }
h1 { color: var(--brass); font-size: clamp(2.5rem, 8vw, 4.6rem); font-style: italic; line-height: 1.05; text-shadow: 0 3px 0 #0006 }
header p { padding: .5rem 1rem 0; font: clamp(1.05rem, 2.4vw, 1.35rem)/1.3 var(--font-heading); text-wrap: balance }

.crowd { display: flex; justify-content: center; overflow: hidden; margin-top: .5rem }
.crowd :global(.figure) { flex: none; width: clamp(8rem, 18vw, 14.5rem); margin-inline: -1.4% }

ol { display: grid; gap: 1rem; max-width: var(--page-width); margin: 0 auto; padding: 1.3rem 1rem 0; list-style: none }
li { margin: 0 }

.steps { grid-template-columns: repeat(auto-fit, minmax(15rem, 1fr)); gap: .5rem 2.5rem; color: var(--faded); font-size: .98rem; line-height: 1.35 }
.steps b { color: var(--brass); font: italic 700 1.25rem/1 var(--font-heading) }

.evenings { grid-template-columns: repeat(auto-fit, minmax(12.5rem, 1fr)) }
.ticket { display: flex; flex-direction: column; gap: .3rem; overflow: hidden; padding: 0 .9rem .9rem }
.stub { display: flex; justify-content: space-between; align-items: center; height: 2.1rem; margin: 0 -.9rem .4rem; padding: 0 .9rem; background: var(--wall); color: var(--cream); font-size: .8rem }
small { color: inherit; font-size: .72rem; letter-spacing: .12em; text-transform: uppercase }
h2 { font-size: 1.2rem; line-height: 1.15 }
.ticket p { flex: 1; color: var(--pencil); font-size: .88rem; line-height: 1.35 }
.best-fee { color: var(--yes); font: italic 700 1rem var(--font-heading) }
footer { display: flex; gap: .4rem; margin-top: .5rem }
footer > * { flex: 1 }

@variant small-crowd {
  .crowd :global(.figure:is(:first-child, :nth-child(n + 5))) { display: none }
  .crowd :global(.figure) { width: 39vw; margin-inline: -3.5% }
}
