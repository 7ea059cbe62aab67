.notebook { display: grid; grid-template-columns: 100%; align-content: start; padding: .6rem .8rem .8rem }

/* The name stays in view while the theory below it is edited. */
header { position: sticky; z-index: 1; top: 0; background: var(--paper); display: flex; flex-wrap: wrap; justify-content: space-between; align-items: baseline; column-gap: .5rem; padding-bottom: .25rem; border-bottom: 3px double var(--ruling) }
h3 { font-size: 1rem; font-style: italic }
.fitting, .tally { color: var(--pencil); font-size: .85rem; font-weight: 600 }
.solved { color: var(--yes) }

/* If there isn't room for every row, this scrolls, and starts from the last. */
.rows { display: flex; flex-direction: column-reverse; max-height: var(--room-for-rows, none); overflow: hidden auto; scrollbar-width: thin; scrollbar-color: var(--pencil) transparent }

.no-theory { padding: .6rem 0; color: var(--pencil); font: italic 1rem var(--font-heading); text-align: center }
details { margin: 0; padding: 0; border: 0 }
summary { padding: .2rem 0; color: var(--pencil); font-size: .85rem }

/* On a phone, all three collectors' notes have to fit under the room during the sale. */
@media (max-width: 600px), (orientation: landscape) and (max-height: 500px) {
  .notebook:has(.sale) { position: relative; padding: .25rem .4rem; --row-height: 3rem; --summary-width: 5.3rem }
  .notebook:has(.sale) header { margin-right: var(--summary-width); padding: 0; border: 0 }
  .tally, .sale :global(:is(.number, .crib ul)), .no-theory { display: none }
  .sale :global(.lot) { grid-template-columns: 100%; border: 0 }
  .sale :global(.crib) { padding: 0 }
  .sale :global(.crib p) { font-size: .9rem; line-height: 1.1 }
  .notebook:has(.sale) h3 { line-height: 1.15rem }
  details { --row-height: 3.9rem }
  summary { position: absolute; z-index: 1; top: 0; right: .4rem; gap: .2rem; width: var(--summary-width); min-height: 0; padding: .25rem 0 0; font-size: .7rem; line-height: 1.15rem }
}

@media (orientation: landscape) and (max-height: 500px) {
  .notebook { padding-top: .2rem }
  h3 { font-size: .9rem }
  .sale :global(.crib p) { font-size: .8rem }
}
