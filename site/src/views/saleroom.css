.saleroom { display: flex; flex-direction: column; min-height: 100dvh }

.room { position: relative; z-index: 2; overflow-x: clip; background: var(--wood); box-shadow: 0 6px 18px #0008 }
.room :global(.wall) { position: absolute; width: 100%; height: calc(var(--portrait-height) + 3px); border-bottom: 3px solid var(--old-brass) }

/* There's a lamp on each side of every seat. */
.lamps { position: absolute; inset: calc(var(--portrait-height) * .4) 0 auto; display: flex; justify-content: center; gap: 22.75rem; overflow-x: clip }
.lamps :global(.sconce) { flex: none; width: 2rem; filter: drop-shadow(0 0 14px #ffd98a) drop-shadow(0 0 36px #ffd98a) }

.seats { display: grid; grid-auto-flow: column; grid-auto-columns: minmax(0, 24.75rem); justify-content: center }

.notebooks { display: flex; flex-wrap: wrap; justify-content: center; gap: 1rem; padding: .9rem .5rem 1.2rem }
.notebooks > :global(*) { flex: 1 1 18rem; max-width: 23.75rem; min-width: 0 }
.selling .notebooks { flex-wrap: nowrap; padding-bottom: .25rem }

/* A notice mustn't cover Play or Step. */
.above-desk { --toasts-inset: auto 1rem 6.5rem auto }

/*
 * The portraits have the height that's left once --reserved is set aside for everything else, within
 * the limits that each layout gives. Where nothing is reserved, they have their full height.
 */
.saleroom {
  --portrait-height: clamp(var(--least-portrait, var(--full-portrait)), 100dvh - var(--reserved, 0px), var(--full-portrait));
}

/*
 * The sale reserves about 15rem for the top bar, the name plates and the desk, and 20rem for notebooks
 * that are abreast, with the longest theories.
 */
@variant laptop {
  .saleroom { --full-portrait: clamp(11rem, 30vh, 17rem) }
  .selling { --least-portrait: 9.5rem; --reserved: 35rem }
}

@variant tablet {
  .saleroom { --full-portrait: 10.5rem }
  .selling { --least-portrait: 8rem; --reserved: 35rem }
}

/* Here those take 17.5rem, and 21.5rem for three compact notebooks in a column. */
@variant phone {
  .saleroom { --full-portrait: 8.5rem }
  .selling { --least-portrait: 7.5rem; --reserved: 39rem }
}

/* And here 11rem, and 8.5rem for compact notebooks that are abreast. */
@variant sideways {
  .saleroom { --full-portrait: 6rem }
  .selling { --least-portrait: 5rem; --reserved: 19.5rem }
}

/*
 * Only this layout reserves anything in practice: each row so far with its ruling, 4.9rem for the
 * styles of theory, and --frame for the top bar, the name plates, a notebook's heading and the desk.
 * Once the portraits can shrink no more, the rows scroll.
 */
@variant wide-laptop {
  .saleroom {
    --row-height: 3.8rem;
    --frame: 16.6rem;
    --room-for-rows: max(4rem, 100dvh - var(--frame) - var(--portrait-height));
  }
  .saleroom:has(:global(.coach)) { --frame: 18.6rem }
  .saleroom:not(.selling) {
    --least-portrait: 9rem;
    --reserved: calc(var(--row-count) * (var(--row-height) + 1px) + 4.9rem + var(--frame));
  }
}

@variant narrow {
  .notebooks { gap: .4rem; padding-top: .5rem }
}

/* Each collector's notes are right under their seat. All but the rows take about 21rem. */
@variant sideways {
  .saleroom { --row-height: 3.8rem; --room-for-rows: max(4rem, 100dvh - 21rem) }
  .notebooks { flex-wrap: nowrap; gap: .4rem; padding: .3rem .3rem .5rem }
}

@variant no-lamps {
  .lamps { display: none }
}

@variant close-notes {
  .selling .notebooks { padding-top: .25rem }
}

@variant stacked-notes {
  .selling .notebooks { display: grid; grid-template-columns: 100%; grid-auto-rows: minmax(4.35rem, max-content); gap: .25rem }
  .selling .notebooks > :global(*) { max-width: none }
}

/* Each notebook leaves out what it has no room for. Practice notes that are open need more than that. */
@variant fitted-sale {
  .selling:not(:has(:global(details[open]))) { height: 100dvh }
  .selling:not(:has(:global(details[open]))) .notebooks { overflow: hidden auto }
}
