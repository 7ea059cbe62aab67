.top-bar { flex: none; display: grid; grid-template-columns: 1fr auto 1fr; align-items: center; gap: .5rem; min-height: 2.6rem; padding: 0 max(.5rem, (100% - var(--page-width)) / 2 + .5rem); background: var(--floor) }

a { display: flex; align-items: center; justify-self: start; gap: .2rem; min-width: 2.2rem; min-height: 2.2rem; color: var(--brass); font: italic 700 1.1rem var(--font-heading); text-decoration: none }
h1 { font-size: 1.1rem; white-space: nowrap }
small { margin-left: .3rem; color: var(--faded); font: .7rem var(--font-sans); letter-spacing: .12em; text-transform: uppercase }
.tools { display: flex; justify-content: end; gap: 2px }

@variant small-phone {
  small { display: none }
}

@variant short {
  .top-bar { min-height: 0 }
}
