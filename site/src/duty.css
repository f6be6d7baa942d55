.duty {
  display: flex; flex-wrap: wrap; align-items: center; gap: 1rem 2rem;
  padding: 1.5rem 1.75rem;
  border-radius: calc(var(--radius) * 1.5);
  border-bottom: 3px solid var(--brass);
  background: linear-gradient(115deg, #14303f, #1f4e6b);
  color: #f6f2e9;
}
.holder { flex: 1 1 20rem; display: grid; gap: .35rem }
.holder > * { margin: 0 }
.eyebrow { color: var(--brass) }
.late-count { padding: .3rem .85rem; border-radius: 1rem; background: var(--destructive-fill); color: var(--destructive-foreground); font-weight: 600 }
.marked { flex: 0 1 10rem; color: inherit }
progress { --primary: var(--brass); --ring: var(--brass); width: 100% }
.duty > * { margin: 0 }
button, .button { min-height: 2.6rem; padding-inline: 1.25rem }
.ghost { border: 1px solid #fff5; color: inherit }
.brass { background: var(--brass); color: #1c1608; font-weight: 600 }
.brass:hover:not(:disabled) { background: #f0d08a }
.brass:disabled { background: #fff2; color: #fffa; opacity: 1 }

@media (max-width: 48rem) {
  .duty { padding: 1.1rem }
}
