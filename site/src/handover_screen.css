/* It stays in view wherever the reader has got to, and clears a phone's bar. */
.changed { position: sticky; bottom: 4.5rem; border-color: var(--warning-mark); background: var(--warning-soft); box-shadow: 0 .5rem 2rem #0003 }
.changed > * { margin: 0 }
.changed ul { max-height: 30vh; overflow: auto }
.changed button { align-self: start; justify-self: start; background: var(--card) }
.acceptance { border-color: var(--primary); font-size: 1.05rem }
.acceptance button { min-height: 2.75rem; padding-inline: 1.5rem }
