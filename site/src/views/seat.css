.seat { container-type: inline-size; position: relative; display: grid; grid-template: var(--portrait-height) 1fr / 100%; min-width: 0 }

.portrait { position: relative; display: flex; align-items: end; justify-content: center; user-select: none }
.portrait:has(+ .plate .address:not([aria-disabled="true"])) { cursor: pointer }
.portrait :global(.figure) { position: relative; height: 96%; max-width: 100%; transition: filter .3s }
.waiting :global(.figure) { filter: brightness(.84) }

/* Whoever is excused fades from their chair, and leaves a card on it. */
.away :global(.figure) { filter: grayscale(.6) brightness(.8) }
.away :global(.figure .body) { opacity: .16 }
.sign { position: absolute; inset: auto 0 12%; width: fit-content; margin: auto; padding: .25rem .7rem; font: italic 700 1rem/1.15 var(--font-heading); rotate: -4deg; animation: pop .25s }

/* A spotlight picks out whoever has just moved. */
.portrait::before {
  content: "";
  position: absolute;
  inset: 0;
  background: radial-gradient(closest-side, #ffe6ad59, transparent);
  opacity: 0;
  transition: opacity .3s;
}
.moving .portrait::before { opacity: 1 }

/* In a narrow seat, this and the speech move in toward the collector, and never leave the seat. */
.latest {
  --symbol-size: 2.9rem;
  position: absolute;
  top: 1.1rem;
  right: min(50% + 5.2rem, 100% - 6rem);
  display: grid;
  justify-items: center;
  gap: .15rem;
  width: 6rem;
  font: 600 .8rem var(--font-sans);
  opacity: .7;
  transition: opacity .3s;
}
.moving .latest { opacity: 1; animation: pop .3s }

.speech {
  position: absolute;
  z-index: 1;
  top: .8rem;
  left: min(50% + 3.9rem, 100% - 6.4rem);
  max-width: 7.6rem;
  padding: .45rem .7rem;
  border-radius: 1rem 1rem 1rem .15rem;
  background: var(--paper);
  color: var(--yes);
  font: italic 700 1rem/1.15 var(--font-heading);
  box-shadow: 0 3px 10px #0007;
  animation: pop .25s;
}
.speech.cross { color: var(--no) }

.plate {
  display: grid;
  grid-template-columns: minmax(0, 1fr) auto;
  align-content: start;
  align-items: center;
  gap: .45rem .5rem;
  padding: .55rem 1rem;
}
.buttons, .clerk { justify-self: center; grid-column: 1 / -1 }
h2 { font-size: 1.15rem; color: var(--cream) }

.tip { color: var(--brass); font-weight: 600; white-space: nowrap }
.tip.lost { color: var(--faded); font-weight: 400 }

.patience { display: grid; justify-items: end; gap: 2px .5rem; font-size: .75rem; line-height: 1; color: var(--faded) }
.pips { grid-area: 2 / 1 / auto / span 2; display: flex; gap: 2px }
.pips i { width: 6px; height: 9px; border-radius: 2px; background: var(--brass); transition: background .4s }
.pips .spent { background: #0007 }

/* Excuse goes on a row of its own if the seat is too narrow for both. */
.buttons { display: flex; flex-wrap: wrap; justify-content: center; gap: .4rem; width: 100% }
.address { flex: 1 1 4rem; min-width: 0; font-weight: 600 }
.excuse { padding-inline: .6rem; font-size: .8rem }
.moving .address:not([aria-disabled="true"]) { background: var(--brass); color: var(--ink) }
kbd { padding: 0 .35rem; border: 1px solid; border-radius: .25rem; background: none; box-shadow: none; color: inherit; font-size: .7rem; opacity: .6 }

.clerk { display: flex; justify-content: center; align-items: center; gap: .6rem; height: 1rem; color: #a8967a; font-size: .8rem; line-height: 1.1 }
.clerk strong { color: var(--cream); font-weight: 500 }
.scale { display: flex; flex: none; width: 4.5rem; height: .45rem; overflow: hidden; border-radius: 1rem; background: #fff3 }
.scale i { background: #6fd394; transition: width .3s }

@keyframes pop { from { scale: .6 } 70% { scale: 1.08 } }

@variant narrow {
  .portrait :global(.figure) { height: 74% }
  .latest { --symbol-size: 2rem; top: .4rem; right: 0; left: 0; width: auto; display: flex; justify-content: center; align-items: center; gap: .3rem; font-size: .72rem }
  .speech { top: auto; bottom: .3rem; left: .3rem; right: .3rem; width: fit-content; max-width: none; margin: auto; padding: .3rem .6rem; border-radius: .7rem; font-size: .8rem; text-align: center }
  :global(.room:has(.call)) .speech { margin-bottom: 1.4rem }
  .plate { grid-template-columns: 100%; justify-items: center; gap: .3rem; padding: .5rem .25rem }
  h2 { font-size: min(.88rem, 4.1vw); text-align: center }
  .plate > .tip { font-size: .75rem; line-height: 1 }
  .patience { justify-items: center }
  .pips { grid-column: 1 }
  .pips i { width: 5px; height: 6px }
  .clerk { flex-direction: column; justify-content: start; gap: .2rem; height: 2.2rem; font-size: .7rem; text-align: center; text-wrap: balance }
  .address { min-height: 2.75rem; padding-inline: .2rem; font-size: .8rem; line-height: 1.1; white-space: normal }
}

@variant upright-phone {
  .buttons { display: grid; grid-template-columns: 100% }
  .excuse { min-height: 2rem }
}

@variant short {
  .plate { gap: .2rem .4rem; padding-block: .35rem .3rem }
  h2 { font-size: min(.88rem, 4.1vw); line-height: 1.1 }
  .patience { display: flex; flex-wrap: wrap; justify-content: center; gap: .1rem .4rem; font-size: .7rem }
  .pips, .scale { display: none }
}

@variant sideways {
  .portrait :global(.figure) { height: 100% }
  .latest { --symbol-size: 2rem; top: .3rem; right: min(50% + 2.3rem, 100% - 4.5rem); left: auto; display: grid; gap: .15rem; width: 4.5rem; font-size: .7rem }
  .speech { inset: .3rem .1rem auto min(50% + 2.2rem, 100% - 4.7rem); width: fit-content; max-width: none; margin: 0; padding: .25rem .4rem; font-size: .75rem }
  .plate { grid-template-columns: minmax(0, 1fr) auto; justify-items: start; padding-inline: .5rem }
  .address { min-height: 2.25rem }
  .clerk { flex-direction: row; height: .8rem }
}

/* A seat that's this narrow has no room for patience beside the name, even in a sideways window. */
@variant short {
  @container (max-width: 16rem) {
    .plate:has(.patience) { grid-template-columns: 100%; justify-items: center }
  }
}
