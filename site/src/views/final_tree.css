.halves {
  display: grid;
  grid-template-columns: repeat(auto-fit, minmax(min(100%, 24rem), 1fr));
  gap: 1rem;
  align-items: start;
}

.final { max-height: calc(var(--pane-height) - 4rem); padding: 0; background: none; border: 0 }
.entry { display: flex; align-items: center; gap: 0.375rem; min-width: 0 }
.entry > :global(svg) { flex: none; color: var(--muted-foreground) }
.name { overflow: hidden; text-overflow: ellipsis }
.folder { font-weight: 650 }

h2 > span { font-family: var(--font-sans); vertical-align: middle }

.notes { max-height: 16rem; margin: 0; padding: 0; overflow: auto; list-style: none }

.notes li:not(:empty) {
  display: flex;
  flex-wrap: wrap;
  align-items: baseline;
  justify-content: space-between;
  gap: 0 1rem;
  margin: 0;
  padding-block: 0.3rem;
  border-top: 1px solid var(--border);
}

.notes small { color: var(--muted-foreground) }
.notes .danger { font-weight: 650; color: var(--lost) }
