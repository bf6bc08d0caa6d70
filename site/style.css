@import "stet/look";

@palette { color: #14599e }

:root {
  --font-heading: "Iowan Old Style", "Palatino Linotype", Palatino, Georgia, "Liberation Serif", serif;
  --radius: 8px;
  --paper: light-dark(#f6f3ec, #12161c);
  --navy: #0e2f52;
  --charged: #f0705a;
  --held: #f2bb4e;
  --refund: #3fae9c;
}

body, .shell { background: var(--paper) }

h1, h2, .brand { font-family: var(--font-heading); letter-spacing: 0 }
h1 { font-size: 2.2rem }
h2 { font-size: 1.4rem }
.brand { font-size: 1.3rem }

main.flow { max-width: 80rem }
main.flow > section { border: 0; padding-top: 0 }

.card { background: var(--card) }

@media print {
  body, .shell { background: none }
  .no-print { display: none !important }
}
