.sheet { display: grid; grid-template-columns: minmax(0, 1fr) 22rem; gap: 1rem; align-items: start }

aside { position: sticky; top: 1rem }
progress { width: 100% }
.totals { margin: 0; padding-inline-start: 1.25rem }
.exports { display: grid; grid-template-columns: 1fr 1fr }
.script { --code-max-height: 50dvh; width: 56rem; max-width: calc(100vw - 2rem) }

.steps { margin: 0; padding-top: 0; list-style: none }
.steps li { margin: 0; break-inside: avoid }
.steps h2 { padding-block: 0.875rem 0.25rem }

.step {
  display: flex;
  align-items: start;
  gap: 0.625rem;
  padding: 0.4rem 0.625rem;
  font-weight: 400;
  color: var(--foreground);
  border-radius: var(--radius);
  opacity: 1;
}

.next { background: color-mix(in srgb, var(--side) 10%, transparent) }
.done .wording { color: var(--muted-foreground); text-decoration: line-through }
.place { flex: none; min-width: 1.25rem; font-weight: 650; color: var(--side); text-align: end }

.wording {
  display: grid;
  padding-inline-start: 0.625rem;
  border-inline-start: 3px solid var(--side);
}

.route { font-family: ui-monospace, monospace; font-size: 0.8125rem; white-space: pre-wrap }

@media (width < 60rem), print {
  .sheet { display: block }
  aside { position: static; margin-top: 1rem }
}

@media print {
  .exports { display: none }
}
