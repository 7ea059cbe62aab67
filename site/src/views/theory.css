.theory { container-type: inline-size; display: grid; grid-template-columns: 100%; gap: .55rem; padding-top: .6rem }

.styles { display: flex; flex-wrap: wrap; gap: .25rem }
.styles button {
  flex: 1 0 22%;
  gap: .25rem;
  height: 1.9rem;
  min-height: 0;
  padding: 0 .2rem;
  border-color: #b9a478;
  background: transparent;
  color: var(--ink);
  font-size: .78rem;
}
.styles:has(:last-child:nth-child(5)) button { flex-basis: 18% }
.styles button:hover { background: #0001 }
.styles small { color: inherit; font-size: .68rem; opacity: .75 }
.styles .ruled-out { border-color: var(--ruling); color: #85735a }
.ruled-out span { text-decoration: line-through }
.styles [aria-pressed="true"], .styles [aria-pressed="true"]:hover { border-color: var(--ink); background: var(--ink); color: var(--paper) }

.roles { display: grid; justify-content: center; gap: .2rem }
.role { --symbol-size: min(2rem, 11.5cqi); display: flex; align-items: center; gap: min(.45rem, 2cqi) }
.role > span { width: min(4rem, 25cqi); white-space: nowrap; color: var(--pencil); font-size: min(.8rem, 6.4cqi); text-align: right }
.role button { height: auto; min-height: 0; padding: 2px; border: 2px solid transparent; border-radius: 50%; background: none; box-shadow: none; opacity: .55 }
.role button:hover { opacity: 1 }
.role [aria-pressed="true"] { border-color: var(--ink); opacity: 1 }

.sentence { color: var(--theory); font: italic 1.05rem/1.25 var(--font-heading); text-align: center; text-wrap: balance }
.hint, .judgment { color: var(--pencil); font-size: .85rem; text-align: center }
.judgment { display: flex; justify-content: center; align-items: center; gap: .3rem; font-weight: 600 }
.clashing { color: var(--no) }
.proved { color: var(--yes) }
