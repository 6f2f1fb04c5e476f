.trees {
  --row: 1.75rem;
  container-type: inline-size;
  display: flex;
  flex-direction: column;
  max-height: var(--pane-height);
  overflow: hidden;
  background: var(--card);
  border: 1px solid var(--border);
  border-radius: var(--radius);
}

.rows { min-height: 0; padding: 0; overflow: hidden auto; scrollbar-gutter: stable; border: 0 }

/* The ribbons rely on every row being exactly as high as its gutter. */
.pair {
  display: grid;
  grid-template-columns: minmax(0, 1fr) clamp(1.25rem, 7cqw, 5.5rem) minmax(0, 1fr);
  height: var(--row);
  cursor: default;
}

.pair[role="treeitem"]:hover { background: color-mix(in srgb, var(--foreground) 4%, transparent) }

.pair[role="treeitem"][aria-selected="true"] {
  background: color-mix(in srgb, var(--both) 12%, transparent);
}

.rows:focus-visible .current { outline: 2px solid var(--ring); outline-offset: -2px }

.heading {
  flex: none;
  height: auto;
  overflow: hidden;
  scrollbar-gutter: stable;
  border-bottom: 1px solid var(--border);
}

.side { display: flex; align-items: center; gap: 0.25rem 0.625rem; padding-block: 0.5rem }
.side.left { padding-inline-start: 0.75rem }
.everything { display: flex; align-items: center; color: var(--side) }
.left .everything { margin-inline-start: auto }
.right .everything { order: -1; flex-direction: row-reverse }
.side h2 { margin: 0; font-size: 1.15rem; color: var(--side); overflow-wrap: anywhere }
.top:has(:global(select), :global(.tag)) { padding-bottom: 0.5rem }
.top.left { padding-inline-start: 0.75rem }
.top.right { grid-column: 3 }

.gutter {
  position: relative;
  z-index: 1;
  width: 100%;
  height: var(--row);
  overflow: visible;
  pointer-events: none;
}

.gutter path {
  fill: none;
  stroke: color-mix(in srgb, var(--both) 60%, var(--card));
  stroke-width: 2;
  stroke-linecap: round;
  vector-effect: non-scaling-stroke;
}

.gutter .folder { stroke: color-mix(in srgb, var(--both) 35%, var(--card)); stroke-width: 7 }
.gutter .selected { stroke: var(--both) }

@container (width < 42rem) {
  .pair { --row: 2.625rem }
}
