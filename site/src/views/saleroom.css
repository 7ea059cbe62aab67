.saleroom { display: flex; flex-direction: column; min-height: 100dvh; --portrait-height: clamp(11rem, 30vh, 17rem) }

.room { position: relative; z-index: 2; overflow-x: clip; background: var(--wood); box-shadow: 0 6px 18px #0008 }
.room :global(.wall) { position: absolute; width: 100%; height: calc(var(--portrait-height) + 3px); border-bottom: 3px solid var(--old-brass) }

/* There's a lamp on each side of every seat. */
.lamps { position: absolute; inset: calc(var(--portrait-height) * .4) 0 auto; display: flex; justify-content: center; gap: 22.75rem; overflow-x: clip }
.lamps :global(.sconce) { flex: none; width: 2rem; filter: drop-shadow(0 0 14px #ffd98a) drop-shadow(0 0 36px #ffd98a) }

.seats { display: grid; grid-auto-flow: column; grid-auto-columns: minmax(0, 24.75rem); justify-content: center }

.notebooks { display: flex; flex-wrap: wrap; justify-content: center; gap: 1rem; padding: .9rem .5rem 1.2rem }
.notebooks > :global(*) { flex: 1 1 18rem; max-width: 23.75rem; min-width: 0 }

/* A notice mustn't cover Play or Step. */
.above-desk { --toasts-inset: auto 1rem 6.5rem auto }

/*
 * With the notebooks side by side, the portraits shrink to leave room for each new row and for the
 * styles of theory under them. --frame is all else that takes height.
 */
@media (min-width: 960px) {
  .saleroom {
    --row-height: 3.8rem;
    --frame: 16.6rem;
    --spare: 100dvh - var(--frame) - var(--row-count) * (var(--row-height) + 1px) - 4.9rem;
    --portrait-height: clamp(9rem, var(--spare), clamp(11rem, 30vh, 17rem));
    --room-for-rows: max(4rem, 100dvh - var(--frame) - var(--portrait-height));
  }
  .saleroom:has(:global(.coach)) { --frame: 18.6rem }
}

@media (max-width: 1200px) {
  .lamps { display: none }
}

@media (max-width: 900px) {
  .saleroom { --portrait-height: 10.5rem }
  .notebooks { gap: .4rem; padding-top: .5rem }
}

@media (max-width: 600px) {
  .saleroom { --portrait-height: 8.5rem }
}

/* In the sale the portraits make room for the notes, which are side by side or in one column. */
.selling { --portrait-height: clamp(9.5rem, 100dvh - 35rem, clamp(11rem, 30vh, 17rem)) }
.selling .notebooks { flex-wrap: nowrap; padding-bottom: .25rem }

@media (max-width: 900px), (max-height: 720px) {
  .selling .notebooks { padding-top: .25rem }
}

@media (max-width: 900px) {
  .selling { --portrait-height: clamp(8rem, 100dvh - 35rem, 10.5rem) }
}

@media (max-width: 600px) {
  .selling { --portrait-height: clamp(7.5rem, 100dvh - 39rem, 8.5rem) }
}

@media (max-width: 540px), (max-width: 600px) and (orientation: portrait) {
  .selling .notebooks { display: grid; grid-template-columns: 100%; grid-auto-rows: minmax(4.35rem, max-content); gap: .25rem }
  .selling .notebooks > :global(*) { max-width: none }
}

/*
 * The sale can't be paused to scroll, so it's just the height of the window, and each notebook leaves
 * out what it has no room for. Practice notes that are open need more than that.
 */
@media (min-width: 22.5em) and (min-height: 40em), (min-width: 40em) and (min-height: 22.5em) {
  .selling:not(:has(:global(details[open]))) { height: 100dvh }
  .selling:not(:has(:global(details[open]))) .notebooks { overflow: hidden auto }
}

/* A phone that's on its side has each collector's notes right under their seat. */
@media (orientation: landscape) and (max-height: 500px) and (min-width: 541px) {
  .saleroom, .saleroom:has(:global(.coach)) { --portrait-height: 6rem; --row-height: 3.8rem; --room-for-rows: max(4rem, 100dvh - 21rem) }
  .selling { --portrait-height: clamp(5rem, 100dvh - 19.5rem, 6rem) }
  .lamps { display: none }
  .notebooks { flex-wrap: nowrap; gap: .4rem; padding: .3rem .3rem .5rem }
}
