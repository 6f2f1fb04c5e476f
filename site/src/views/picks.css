.pick {
  display: grid;
  flex: none;
  place-items: center;
  width: 1.75rem;
  height: 1.75rem;
  min-width: 0;
  min-height: 0;
  padding: 0;
  cursor: pointer;
}

.pick :global(svg) {
  box-sizing: border-box;
  width: 1.125rem;
  height: 1.125rem;
  padding: 2px;
  color: transparent;
  stroke-width: 4;
  background: var(--card);
  border: 1.5px solid color-mix(in srgb, var(--side) 70%, var(--card));
  border-radius: 50%;
  transition: background 120ms, color 120ms;
}

.pick:hover :global(svg) { box-shadow: 0 0 0 3px color-mix(in srgb, var(--side) 22%, transparent) }

.pick:is([aria-pressed="true"], .merge) :global(svg) {
  color: var(--side);
  background: color-mix(in srgb, var(--side) 18%, var(--card));
  border-color: transparent;
}

.pick.own:is([aria-pressed="true"], .merge) :global(svg) { color: var(--card); background: var(--side) }
.pick.merge :global(svg) { stroke-width: 3 }
