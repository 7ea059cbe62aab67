.desk {
  position: sticky;
  z-index: 5;
  bottom: 0;
  display: grid;
  grid-template-columns: 1fr auto 1fr;
  align-items: center;
  gap: .5rem 1.5rem;
  margin-top: auto;
  padding: .6rem max(1rem, (100% - var(--page-width)) / 2 + 1rem);
  border-top: 3px solid var(--old-brass);
  background: var(--wood);
  box-shadow: 0 -6px 18px #0008;
}

.lot { display: flex; align-items: center; gap: .7rem }
.lot :global(.antique) { flex: none; width: 3.2rem }
h2 { font-size: 1.15rem; line-height: 1.3 }
.price { display: inline-block; color: var(--brass); animation: raise .5s }
.lot p { font-size: .88rem; color: var(--faded) }
.transport, .onward { display: flex; gap: .5rem }
.onward { justify-content: end }
#play, #pace { min-width: 6.2rem }

@keyframes raise { 30% { scale: 1.4 } }

@media (max-width: 900px) {
  .desk { grid-template-columns: 100%; gap: .4rem; padding: .45rem .6rem }
  .transport > *, .onward > * { flex: 1 }
}
