.subject { --gap: 0.625rem }
.subject + .subject { padding-top: 1rem; border-top: 1px solid var(--border) }

.version { padding-inline-start: 0.625rem; border-inline-start: 3px solid var(--side) }
.version strong { margin-inline-end: 0.5rem; color: var(--side) }
.version p { margin: 0 }

.outcome { margin: 0; font-weight: 600 }

.options { display: grid; gap: 0.375rem }

.option {
  display: grid;
  justify-content: start;
  gap: 0;
  padding: 0.4rem 0.625rem;
  text-align: start;
  border: 1px solid var(--border);
  border-radius: var(--radius);
}

.option strong { color: var(--side) }
.option small { color: inherit }
.option:hover { border-color: var(--side) }

.option.applies {
  background: color-mix(in srgb, var(--side) 12%, var(--card));
  border-color: var(--side);
}

.option[aria-pressed="true"] { color: var(--card); background: var(--side) }
.option[aria-pressed="true"] strong { color: inherit }
