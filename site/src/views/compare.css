.toolbar input[type="search"] { width: 13rem }

.workspace {
  display: grid;
  grid-template-columns: minmax(0, 1fr) 19rem;
  gap: 1rem;
  align-items: start;
}

aside {
  --gap: 0.625rem;
  max-height: var(--pane-height);
  padding: 0.75rem 1rem 1rem;
  overflow: auto;
  overflow-wrap: anywhere;
  background: var(--card);
  border: 1px solid var(--border);
  border-radius: var(--radius);
}

aside > :global(*) { flex: none }
.back { align-self: start }

@media (width < 60rem) {
  .workspace { --pane-height: 55dvh; grid-template-columns: minmax(0, 1fr) }
  aside { max-height: none }
}
