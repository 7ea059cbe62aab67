.desk {
  position: sticky;
  z-index: 5;
  bottom: 0;
  display: grid;
  grid-template-columns: 1fr auto 1fr;
  align-items: center;
  gap: .5rem 1.5rem;
  margin-top: auto;
  padding: .6rem max(1rem, (100% - var(--page-width)) / 2 + 1rem);
  border-top: 3px solid var(--old-brass);
  background: var(--wood);
  box-shadow: 0 -6px 18px #0008;
}

.lot { display: flex; align-items: center; gap: .7rem }
.lot :global(.antique) { flex: none; width: 3.2rem }
h2 { font-size: 1.15rem; line-height: 1.3 }
.price { display: inline-block; color: var(--brass); animation: raise .5s }
.lot p { font-size: .88rem; color: var(--faded) }
.standing { grid-column: 1 / -1; display: flex; flex-wrap: wrap; justify-content: center; gap: 0 2rem; margin: 0; padding: 0 0 .45rem; border-bottom: 1px solid #fff2; list-style: none; color: var(--faded); font-weight: 600 }
.standing li { margin: 0 }
.leader { color: var(--cream) }
.good { color: #8fe0ab }
.transport, .onward { display: flex; gap: .5rem }
.onward { justify-content: end }
#play, #pace { min-width: 6.2rem }

@keyframes raise { 30% { scale: 1.4 } }

/* The ways onward share the top row, well away from a thumb that's tapping Step. */
@variant narrow {
  .desk { grid-template-columns: 1fr auto; gap: .35rem; padding: .4rem .6rem }
  .lot { gap: .4rem }
  .lot :global(.antique) { width: 2rem }
  .lot p { position: absolute; width: 1px; height: 1px; overflow: hidden; clip-path: inset(50%) }
  h2 { font-size: 1rem; line-height: 1.1 }
  .standing { gap: 0 .9rem; padding-bottom: .25rem; font-size: .78rem; line-height: 1.25 }
  .onward { gap: .35rem }
  .onward :global(svg) { display: none }
  .transport { order: 1; grid-column: 1 / -1; gap: .35rem }
  .transport > * { flex: 1; min-height: 2.5rem }
}

@variant commission-below {
  .commission { width: 100%; text-align: center }
}

@variant sideways {
  .desk { grid-template-columns: 1fr auto 1fr; gap: .2rem .5rem; padding: .2rem .6rem .3rem }
  .standing { padding-bottom: .15rem; font-size: .8rem; line-height: 1.25 }
  .lot :global(.antique) { width: 2rem }
  h2 { font-size: 1rem; line-height: 1.1 }
  .lot p { font-size: .8rem; line-height: 1.1 }
  .transport { order: 0; grid-column: auto }
  .transport > * { min-height: 2.25rem }
}

@variant small-desk-buttons {
  button { gap: .25rem; padding-inline: .45rem; font-size: .85rem }
  #play, #pace { min-width: 5.2rem }
}

@variant scrolling-desk {
  .desk { position: static }
}
