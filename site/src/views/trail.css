.trail { margin: 0; padding: 0; list-style: none; font-size: .85rem }
li { position: relative; margin: 0 0 0 .3rem; padding: .15rem 0 .15rem .9rem; border-inline-start: 1px solid var(--input) }
li::before { content: ""; position: absolute; top: .6rem; left: -4px; width: 7px; height: 7px; border-radius: 50%; background: var(--input) }
