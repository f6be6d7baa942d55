.message { padding: .25rem 1rem; border-inline-start: 3px solid var(--brass) }
.message .eyebrow { color: var(--brass) }
.message .written { margin-top: .25rem; font: italic 1.15rem/1.45 var(--font-heading) }
