.steps { margin: 0; list-style: none; counter-reset: step }
.steps li { position: relative; display: grid; grid-template-columns: 2rem minmax(0, 1fr); gap: 1rem; margin: 0; counter-increment: step }
.steps li > div { display: grid; justify-items: start; gap: .5rem; overflow-wrap: anywhere }
.steps li > div > * { margin: 0 }
.steps h2 { line-height: 2rem }
.steps p, .later h2 { color: var(--muted-foreground) }
.steps form { width: 100% }

/* A line joins each marker to the next. */
.steps li:not(:last-child) { padding-bottom: 1.75rem }
.steps li:not(:last-child)::before { content: ""; position: absolute; inset-block: 2.25rem .25rem; inset-inline-start: calc(1rem - 1px); border-inline-start: 2px solid var(--border) }

.marker { display: grid; place-items: center; height: 2rem; border: 2px solid var(--border); border-radius: 50%; color: var(--muted-foreground); font-weight: 600 }
li:not(.done) .marker::before { content: counter(step) }
.current .marker { border-color: var(--primary); color: var(--primary-text) }
.done .marker { border-color: var(--primary); background: var(--primary); color: var(--primary-foreground) }
