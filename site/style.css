@import "stet/look";

@palette { color: #14599e }

:root {
  --font-heading: "Iowan Old Style", "Palatino Linotype", Palatino, Georgia, "Liberation Serif", serif;
  --radius: 8px;
  --paper: light-dark(#f6f3ec, #12161c);
  --navy: #0e2f52;
  --charged: #f0705a;
  --held: #f2bb4e;
  --refund: #3fae9c;
}

body, .shell { background: var(--paper) }

h1, h2, .brand { font-family: var(--font-heading); letter-spacing: 0 }
h1 { font-size: 2.2rem }
h2 { font-size: 1.4rem }
.brand { font-size: 1.3rem }

main.flow > section { border: 0; padding-top: 0 }

.card { background: var(--card) }

@media print {
  body, .shell { background: none }
  .no-print { display: none !important }
}

/* A drawing that stays in view beside a list. */
.beside { display: grid; grid-template-columns: minmax(0, 7fr) minmax(0, 6fr); gap: 1.5rem; align-items: start }
.beside > figure { position: sticky; top: 4.5rem; margin: 0; border-radius: 12px; overflow: hidden }

@media (max-width: 52rem) {
  .beside { grid-template-columns: minmax(0, 1fr) }
  .beside > figure { position: static }
}

/* Short fields, two to a line. */
.pairs { display: grid; grid-template-columns: repeat(2, minmax(0, 1fr)); gap: 1rem }

/* A list's label, which stops short of its arrow on a phone. */
.clipped { min-width: 0; overflow: hidden; text-overflow: ellipsis }
