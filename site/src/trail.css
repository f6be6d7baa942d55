.trail { width: min(25rem, 38vw); max-width: 100%; overflow: visible }
.thread { stroke: var(--input); stroke-width: 1.5 }
.arc { fill: none; stroke: var(--destructive); stroke-width: 2; stroke-linecap: round; stroke-linejoin: round }
text { font-size: 11px; text-anchor: middle; fill: var(--muted-foreground) }

@media (max-width: 48rem) {
  .trail { width: 25rem; grid-column: 1 / -1; justify-self: end; margin-top: -.5rem }
}
