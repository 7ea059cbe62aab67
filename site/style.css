@import "stet/look";

/* This turns on the build's `@custom-variant`, which names the layouts. It adds no styles. */
@import "tailwindcss/utilities" source(none);
@import "./layouts.css";

@palette { color: #d9a441; gray: warm }

/* The saleroom is lamplit whatever the device prefers. */
:root {
  color-scheme: dark;
  --font-heading: "Iowan Old Style", "Palatino Linotype", Palatino, Georgia, "Liberation Serif", serif;
  --radius: .5rem;
  --page-width: 74.25rem;

  --wall: #1f4035;
  --wood: #2b190e;
  --floor: #17100b;
  --brass: #f0c75e;
  --old-brass: #8a672f;
  --cream: #f8eed8;
  --faded: #cdb995;

  --paper: #f8f0dc;
  --ruling: #dccca6;
  --ink: #2b1d14;
  --pencil: #6b5840;
  --theory: #27498f;
  --yes: #1d6b3c;
  --no: #a82c20;
}

/* Each evening has its own wallpaper. */
.manor { --wall: #27405c }
.museum { --wall: #4d2a22 }
.masque { --wall: #412a55 }
.midnight { --wall: #171d33 }

/* Whatever has the focus is scrolled clear of the desk, and of the name at the top of a notebook. */
html { scroll-padding-block: 2.2rem 6.5rem }
html:has(.selling) { scroll-padding-bottom: 9rem }
@variant scrolling-desk { html, html:has(.selling) { scroll-padding-bottom: 0 } }
body { background: var(--floor); color: var(--cream) }

/* A tooltip may lie on a button, and so may the space around a notice. The pointer goes through both. */
.tooltip, .toasts { pointer-events: none }
.toast { pointer-events: auto }

:where(:is(h1, h2, h3, p):not(dialog *)) { margin: 0 }
h1, h2, h3 { font-family: var(--font-heading); letter-spacing: 0 }

dialog { background: #24160d; color: var(--cream) }

.paper { border-radius: .4rem; background: var(--paper); color: var(--ink); --ring: var(--theory); box-shadow: 0 3px 12px #0009 }

button { border: 1px solid #7b5a32; background-color: #432a17; color: var(--cream) }
button:hover { background-color: #553620 }
button.primary { border-color: var(--brass); background-color: var(--brass); color: var(--ink); font-weight: 600 }
button.primary:hover { background-color: #ffdb80 }
button.ghost { border-color: transparent; background-color: transparent }
button.ghost:hover { background-color: #fff2 }

/* Controls that can't be used just now keep the keyboard's focus, so they aren't truly disabled. */
button[aria-disabled="true"] { border-color: #fff2; background-color: transparent; color: #a08d70; opacity: 1; box-shadow: none }

@media (prefers-reduced-motion: reduce) {
  *, ::before { animation: none !important; transition: none !important }
}
