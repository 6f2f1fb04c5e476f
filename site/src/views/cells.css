.cell { display: flex; align-items: center; min-width: 0 }
.cell.right { flex-direction: row-reverse }

.entry {
  --indent: calc(var(--depth) * 1.1rem + 0.375rem);
  display: flex;
  flex: 1;
  align-items: center;
  gap: 0.375rem;
  min-width: 0;
  height: 100%;
  padding-inline: calc(var(--indent) + 1.375rem) 0.375rem;
  overflow: hidden;
  white-space: nowrap;
}

.entry > :global(svg) { flex: none; color: var(--side) }
.entry.folder { padding-inline-start: var(--indent) }
.folder .name, .arriving .folder { font-weight: 650 }
.identical { color: var(--muted-foreground) }
.entry .fate { color: var(--both) }
.lost .fate { color: var(--lost) }
.lost .name { color: var(--muted-foreground); text-decoration: line-through var(--lost) }
.arriving { color: var(--side); background: color-mix(in srgb, var(--side) 6%, transparent) }

.destination { min-width: 0; overflow: hidden; color: var(--side); text-overflow: ellipsis }
.tags .destination { flex: 1 0 3rem; max-width: max-content }

.entry :is(.changed, .unclear) {
  flex: 1 0 4.5rem;
  max-width: max-content;
  overflow: hidden;
  color: var(--lost);
  text-overflow: ellipsis;
}

.absent {
  background: repeating-linear-gradient(135deg, transparent 0 4px, color-mix(in srgb, var(--border) 45%, transparent) 4px 4.95px);
}

.twisty {
  display: grid;
  flex: none;
  place-items: center;
  width: 1rem;
  height: 100%;
  cursor: pointer;
}

.twisty.open :global(svg) { rotate: 90deg }
.name { overflow: hidden; text-overflow: ellipsis }
.tags { display: contents }

.facts {
  margin-inline-start: auto;
  font-size: 0.75rem;
  font-variant-numeric: tabular-nums;
  color: var(--muted-foreground);
}

.date { margin-inline-start: 0.5rem }

@container (width < 62rem) {
  .date { display: none }
}

@container (width < 52rem) {
  .facts { display: none }
}

/* There's no room beside a name here, so its tags go on a line of their own. */
@container (width < 42rem) {
  .entry {
    --indent: calc(var(--depth) * 0.5rem);
    flex-wrap: wrap;
    align-content: center;
    gap: 0 0.2rem;
    padding-inline: calc(var(--indent) + 0.75rem) 0;
    font-size: 0.8125rem;
  }

  .entry > :global(svg), .lost .fate, .tags:not(:has(.tag)) { display: none }
  .entry > .destination { max-height: 100%; line-height: 1.3rem; white-space: normal; word-break: break-all }
  .twisty { height: auto }
  .name { flex: 1 1 0; max-width: max-content }

  /* They stop moving in after two levels, so that a deep file's still fit. */
  .tags {
    display: flex;
    flex: 1 0 100%;
    gap: 0.15rem;
    min-width: 0;
    margin-inline-start: min(0rem, 1rem - var(--indent));
  }

  .folder .tags { padding-inline-start: 0.75rem }
  .tags .tag { padding-inline: 0.2rem; font-size: 0.66rem }
  .tags .tag + .tag { flex: 0 1 auto; overflow: hidden; text-overflow: ellipsis }
}
