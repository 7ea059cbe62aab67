.notebook { display: grid; grid-template-columns: 100%; align-content: start; padding: .6rem .8rem .8rem }

/* The name stays in view while the theory below it is edited. */
header { position: sticky; z-index: 1; top: 0; background: var(--paper); display: flex; flex-wrap: wrap; justify-content: space-between; align-items: baseline; column-gap: .5rem; padding-bottom: .25rem; border-bottom: 3px double var(--ruling) }
h3 { font-size: 1rem; font-style: italic }
.fitting, .tally { color: var(--pencil); font-size: .85rem; font-weight: 600 }
.solved { color: var(--yes) }

/* If there isn't room for every row, this scrolls, and starts from the last. */
.rows { display: flex; flex-direction: column-reverse; max-height: var(--room-for-rows, none); overflow: hidden auto; scrollbar-width: thin; scrollbar-color: var(--pencil) transparent }

.no-theory { padding: .6rem 0; color: var(--pencil); font: italic 1rem var(--font-heading); text-align: center }
details { margin: 0; padding: 0; border: 0 }
summary { padding: .2rem 0; color: var(--pencil); font-size: .85rem }

/* If the sale's notes are short of height, it's the theory that gives way, and never the timeline. */
:global(.selling) .notebook { grid-template-rows: max-content minmax(0, max-content) max-content }
.sale { display: grid; grid-template: max-content minmax(0, max-content) / 100% }

/*
 * Half a sentence would mislead, so a part that doesn't fit wraps into the next column, out of sight.
 * The symbols go first. The empty item is there because a column's first never wraps.
 */
.sale :global(.crib) { display: flex; flex-flow: column-reverse wrap; justify-content: start; gap: 0; overflow: clip; padding: 0 }
.sale :global(.crib)::before { content: ""; order: -2; width: 100% }
.sale :global(.crib p) { order: -1; width: 100%; padding-block: .35rem }
.sale :global(.crib ul) { width: 100%; padding-top: .6rem }

@variant tally-below {
  .tally { width: 100% }
}

@variant compact-notes {
  :global(.selling) .notebook { position: relative; padding: .2rem .4rem 0; --summary-width: 5.3rem }
  :global(.selling) .notebook header { margin-right: var(--summary-width); padding: 0; border: 0 }
  :global(.selling) .notebook h3 { line-height: 1.15rem }
  .tally, .sale :global(:is(.number, .crib ul)), .no-theory { display: none }
  .sale :global(.lot) { grid-template-columns: 100%; border: 0 }
  .sale :global(.lot li) { height: auto; padding-bottom: .2rem }
  .sale :global(.crib p) { padding-block: 0 .15rem; font-size: .9rem; line-height: 1.1 }
  details[open] { padding-bottom: .25rem }
  summary { position: absolute; z-index: 1; top: 0; right: .4rem; gap: .2rem; width: var(--summary-width); min-height: 0; padding: .2rem 0 0; font-size: .7rem; line-height: 1.15rem }
}

@variant short {
  .notebook { padding-top: .2rem }
  h3 { font-size: .9rem }
  .sale :global(.crib p) { font-size: .8rem }
}
