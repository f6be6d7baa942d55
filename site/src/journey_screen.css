.timeline { padding: 0; list-style: none }
.timeline li { position: relative; display: flex; gap: 1rem; margin: 0; padding-bottom: 1.25rem }
.timeline li:not(:last-child)::before { content: ""; position: absolute; inset-block: 1rem -1rem; inset-inline-start: calc(1rem - .75px); width: 1.5px; background: var(--input) }
.timeline svg { position: relative; flex: none; width: 2rem; height: 2rem }
.timeline div { display: grid; gap: .2rem; justify-items: start }
.timeline div > * { margin: 0 }
