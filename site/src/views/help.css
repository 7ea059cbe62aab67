.help { width: min(52rem, 100% - 1rem); max-width: none }

header { display: flex; justify-content: space-between; align-items: center }
h2 { margin: 0; font-size: 1.6rem }
h3 { margin: 1.2rem 0 .2rem; font-size: 1.2rem }
ul { margin: .6rem 0 0; padding-left: 1.1rem; list-style: disc }

.legend { display: grid; grid-template-columns: repeat(auto-fill, minmax(min(10rem, 45%), 1fr)); gap: .4rem; padding: 0; list-style: none }
.legend li { display: flex; align-items: center; gap: .5rem; margin: 0 }

.key { display: grid; grid-template-columns: repeat(auto-fill, minmax(min(20rem, 100%), 1fr)); gap: .2rem 1rem; margin: .6rem 0 0 }
.key div { display: grid; grid-template-columns: 4.2rem 1fr; align-items: baseline }
dt { color: var(--brass); font: italic 1rem var(--font-heading) }
dd { margin: 0 }

.examples { display: grid; grid-template-columns: repeat(auto-fill, minmax(min(20rem, 100%), 1fr)); gap: .7rem; margin-top: .6rem }
.paper { display: grid; grid-template: 1fr auto / 100%; margin: 0; padding: .6rem .7rem }
.paper p { margin: 0; color: inherit; font: 1rem/1.25 var(--font-heading) }
