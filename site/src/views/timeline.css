/* The words shrink with the row, so that they keep to their own gestures. */
.timeline { container-type: inline-size; --symbol-size: min(2rem, 88%) }
.lot { display: grid; grid-template-columns: .8rem 1fr; border-bottom: 1px solid var(--ruling) }
.number { padding-top: 1.15rem; color: var(--pencil); font: italic .85rem var(--font-heading) }

ol { display: grid; grid-template-columns: repeat(8, minmax(0, 1fr)); margin: 0; padding: 0; list-style: none }
li { position: relative; display: grid; grid-template-columns: 100%; justify-items: center; align-content: start; height: var(--row-height, 3.9rem); margin: 0; padding-top: .75rem }

.to-come::before { content: ""; width: var(--symbol-size); aspect-ratio: 1; border: 1.5px dashed var(--ruling); border-radius: 50%; box-sizing: border-box }
.beat :global(.symbol) { outline: 2.5px solid var(--verdict, transparent); animation: arrive .25s }

.bid, .caught { --verdict: var(--yes) }
.no_bid { --verdict: #5b5147 }
.missed { --verdict: #9a5b00 }
.wrong_call { --verdict: var(--no) }

b {
  position: absolute;
  top: .15rem;
  padding: 0 min(.25rem, .6cqi);
  border-radius: .3rem;
  background: var(--verdict);
  color: white;
  font-size: min(.62rem, 3.1cqi);
  line-height: .85rem;
}

i { margin-top: 2px; padding: 0 .2rem; color: var(--theory); font: italic min(.78rem, 3.8cqi)/.85rem var(--font-heading); white-space: nowrap }
.for-bid { font-weight: 700 }
.clash { border-radius: .3rem; background: var(--no); color: white; font-weight: 700 }

@keyframes arrive { from { scale: 0 } }
