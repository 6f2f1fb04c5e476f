.left-out { margin: 0 }
section { min-width: 0 }
strong { color: var(--side) }
p, li { margin: 0 }
ul { max-height: 12rem; margin: 0; padding: 0; overflow: auto; overflow-wrap: anywhere; list-style: none }
