.toolbar input[type="search"] { width: 13rem }

.workspace {
  display: grid;
  grid-template-columns: minmax(0, 1fr) 19rem;
  gap: 1rem;
  align-items: start;
}

aside { max-height: var(--pane-height); overflow: auto }
aside > :global(*) { flex: none }
.back { align-self: start }

@media (width < 60rem) {
  .workspace { --pane-height: 55dvh; grid-template-columns: minmax(0, 1fr) }
  aside { max-height: none }
}
