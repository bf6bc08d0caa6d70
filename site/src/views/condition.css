.hint { margin: 0 }
.area { display: block; padding: 0; overflow: hidden }
h2 { margin: 0; padding: .7rem 1rem; font-size: 1.15rem }

.part { margin: 0; border-top: 1px solid var(--border); scroll-margin: 5rem 0 7rem }
.part.open { background: var(--muted); box-shadow: inset 3px 0 var(--primary) }

.summary { display: flex; align-items: center; gap: .5rem; padding-inline-end: 1rem }
.summary > .plain { display: flex; flex: 1; align-items: center; justify-content: start; gap: .75rem; padding: .5rem 0 .5rem 1rem; text-align: start; font-weight: 500 }
.summary small { display: block; font-weight: 400 }
.pin { display: grid; flex: none; place-items: center; width: 1.6rem; height: 1.6rem; border-radius: 50%; background: var(--navy); color: #fff; font-size: .75rem }

.grading { --gap: .6rem; padding: .25rem 1rem 1rem }
.grades { display: grid; grid-template-columns: repeat(5, auto); gap: .35rem }
.grades button { min-height: 2.75rem; padding-inline: .25rem; border: 1px solid var(--input); background: var(--card) }
.grades button[aria-pressed=true] { border-color: var(--primary); background: var(--primary); color: var(--primary-foreground) }
.details { display: grid; grid-template-columns: repeat(auto-fit, minmax(12rem, 1fr)); gap: .5rem }
.why { margin: 0; padding: .6rem .75rem; border-radius: var(--radius); background: var(--selected) }
