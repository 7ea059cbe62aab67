.ledger { width: min(40rem, 100%); margin: 1rem auto 0 }
ul { display: flex; flex-wrap: wrap; justify-content: center; gap: .1rem 1.5rem; margin: .6rem 0 0; padding: 0; list-style: none }
li { margin: 0; color: var(--faded) }
b { color: var(--brass) }
