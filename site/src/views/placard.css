.curtain {
  position: absolute;
  z-index: 2;
  inset: 0 0 auto;
  height: var(--portrait-height);
  background:
    linear-gradient(#0007, transparent 35%, transparent 80%, #0006),
    repeating-linear-gradient(90deg, #4f111c, #8c2233 1.6rem, #a02c3c 2.1rem, #4f111c 3.8rem);
  animation: fall .45s ease-out;
}

.placard, .call { position: absolute; z-index: 3; left: 50%; translate: -50% -50%; pointer-events: none; animation: rise .3s }

.placard {
  top: calc(var(--portrait-height) / 2);
  display: flex;
  align-items: center;
  gap: 1rem;
  width: min(29rem, 94%);
  padding: .9rem 1.2rem;
  outline: 3px double var(--old-brass);
  outline-offset: -7px;
}
.placard :global(.antique) { flex: none; width: min(7.5rem, 22vw) }
small { color: var(--pencil); letter-spacing: .12em; text-transform: uppercase }
h2 { margin-bottom: .3rem; font-size: clamp(1.1rem, 4vw, 1.5rem); line-height: 1.15 }
strong { color: var(--no); font: italic 700 1.15rem/1.2 var(--font-heading) }

.call {
  top: calc(var(--portrait-height) - 1.4rem);
  padding: .1rem 1.4rem;
  border-radius: 2rem;
  background: var(--paper);
  color: var(--ink);
  font: italic 700 1.5rem var(--font-heading);
  white-space: nowrap;
}

@keyframes rise { from { opacity: 0; scale: .85 } }
@keyframes fall { from { height: 0 } }

/* The call keeps below what the collectors say. */
@variant narrow, short {
  .call { top: calc(var(--portrait-height) - .8rem); padding-block: 0; font-size: 1.1rem; line-height: 1.35rem }
}

@variant small-placard {
  .placard { gap: .7rem; padding: .6rem .9rem; font-size: .9rem; line-height: 1.2 }
  .placard :global(.antique) { width: 4rem }
  small { display: none }
  h2 { margin-bottom: .1rem; font-size: 1.1rem }
  strong { font-size: 1rem }
}

@variant short {
  .placard { width: min(38rem, 94%) }
  .placard :global(.antique) { width: 3.4rem }
}
