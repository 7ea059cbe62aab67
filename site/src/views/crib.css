.crib { display: grid; gap: .35rem; padding: .6rem 0 }
ul { display: flex; flex-wrap: wrap; justify-content: center; gap: .2rem 1rem; margin: 0; padding: 0; list-style: none }
li { display: flex; align-items: center; gap: .3rem; margin: 0; color: var(--pencil); font-size: .8rem }
p { color: var(--theory); font: italic 1.1rem/1.25 var(--font-heading); text-align: center; text-wrap: balance }
