@import "stet/look";

@palette { color: #3b5b8c; gray: warm; buttons: ink }

/* Each folder keeps one color on every screen. */
:root {
  --left: light-dark(#0b6f85, #5fc9de);
  --right: light-dark(#a8480f, #f5a468);
  --both: light-dark(#6d45b8, #bba0f2);
  --merge: light-dark(#1d7044, #74d3a0);
  --lost: light-dark(#b3202c, #ff8f94);
  --paper: light-dark(#f6f4ef, #141312);
  --pane-height: max(24rem, calc(100dvh - 11rem));
  --font-heading: "Iowan Old Style", Charter, Georgia, serif;
}

.left { --side: var(--left) }
.right { --side: var(--right) }
.both { --side: var(--both) }
.merge { --side: var(--merge) }

html, body { background: var(--paper) }

.page { max-width: 88rem; margin-inline: auto; padding: 0 clamp(0.75rem, 2vw, 1.5rem) 1.5rem }

.masthead {
  display: flex;
  flex-wrap: wrap;
  align-items: center;
  gap: 0.5rem 2rem;
  padding-block: 0.875rem;
}

.masthead h1 { display: flex; align-items: center; gap: 0.5rem; margin: 0; font-size: 1.3rem }

.stages { counter-reset: stage; border: 0; box-shadow: none }

.stages [role="tab"]::before {
  content: counter(stage) / "";
  counter-increment: stage;
  opacity: 0.6;
}

.screen { --gap: 0.75rem; margin: 0; padding: 0 }

.tag, .flag {
  flex: none;
  padding: 0 0.4rem;
  font-size: 0.72rem;
  font-weight: 500;
  line-height: 1.125rem;
  border-radius: 0.3rem;
}

.tag {
  color: var(--muted-foreground);
  background: color-mix(in srgb, currentColor 12%, transparent);
}

.flag { font-weight: 700; color: #4a3200; background: #fbd560 }
.tag.sided { color: var(--side) }

.panel {
  --gap: 0.625rem;
  min-width: 0;
  padding: 0.875rem 1rem 1rem;
  overflow-wrap: anywhere;
  background: var(--card);
  border: 1px solid var(--border);
  border-radius: var(--radius);
}

.panel h2 { margin: 0; font-size: 1.15rem }

.guidance { min-height: 2rem }
.notice { --gap: 0 0.5rem; color: var(--muted-foreground) }
.notice p { margin: 0 }
.lockable { --gap: 0.75rem; min-width: 0; margin: 0; padding: 0; border: 0 }

@media (width < 48rem) {
  .masthead { column-gap: 0 }
  .masthead h1 { font-size: 1.1rem }
  .stages { order: 1; width: 100% }
}

@media print {
  html, body { background: none }
  .masthead > :not(h1), .guidance { display: none }
}
