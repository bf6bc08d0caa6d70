.tally { --gap: .75rem; position: sticky; top: 4.5rem; padding: 1rem }
h2, p { margin: 0 }
h2 { font-size: 1.15rem }
.note { display: grid; gap: .2rem; padding-top: .75rem; border-top: 1px solid var(--border) }
.note .row { --gap: .3rem; justify-content: space-between }
