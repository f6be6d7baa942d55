.loose-end {
  display: grid; grid-template-columns: auto minmax(0, 1fr) auto; gap: .75rem 1.1rem;
  padding: 1rem 1.25rem;
  border: 1px solid var(--border); border-radius: calc(var(--radius) * 1.25);
  background: var(--card);
}
.loose-end.raised { border-color: color-mix(in srgb, var(--destructive) 45%, var(--border)) }

/* The count is drawn as a luggage tag, with a hole at the top. */
.hands {
  grid-row: span 2; align-self: start;
  display: grid; justify-items: center;
  width: 3.25rem; padding: .45rem 0 .5rem;
  border-radius: .35rem;
  clip-path: polygon(28% 0, 72% 0, 100% 20%, 100% 100%, 0 100%, 0 20%);
  background: color-mix(in srgb, currentColor 12%, var(--card));
  color: var(--brass); font-size: .7rem;
}
.hands::before { content: ""; width: .5rem; height: .5rem; border-radius: 50%; background: var(--card); box-shadow: 0 0 0 1px currentColor }
.hands strong { margin-top: .25rem; font: 600 1.5rem/1.1 var(--font-heading) }
.raised .hands { color: var(--destructive) }

.story { display: grid; gap: .4rem; align-content: start }
.story > * { margin: 0 }
h4 { font: 600 1.05rem/1.3 var(--font-sans); overflow-wrap: anywhere }
h4 a { color: inherit; text-decoration: none }
h4 a:hover { text-decoration: underline }
.facts { display: flex; flex-wrap: wrap; align-items: center; gap: .25rem .5rem; color: var(--muted-foreground); font-size: .8rem }
.facts .badge { max-width: 100%; white-space: normal; overflow-wrap: anywhere }
.last-word { padding-inline-start: .6rem; border-inline-start: 2px solid var(--border); color: var(--muted-foreground) }
footer { grid-column: 2 / -1 }

@media (max-width: 48rem) {
  .loose-end { grid-template-columns: auto minmax(0, 1fr); padding: .9rem; column-gap: .8rem }
  .hands { grid-row: auto }
  footer { grid-column: 1 / -1 }
}
