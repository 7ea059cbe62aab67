.ledger { width: min(40rem, 100%); margin: 1rem auto 0 }
ul { display: flex; flex-wrap: wrap; justify-content: center; gap: .1rem 1.5rem; margin: .6rem 0 0; padding: 0; list-style: none }
li { margin: 0; color: var(--faded) }
b { color: var(--brass) }
.ledger :global(:is(th, td)) { padding-inline: .8rem; border-color: var(--old-brass); background: var(--wood); white-space: normal }
.ledger :global(th) { color: var(--faded) }

@variant small-phone {
  .ledger :global(:is(th, td)) { padding-inline: .3rem; font-size: .78rem }
}
