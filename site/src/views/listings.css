.listings {
  display: grid;
  grid-template-columns: repeat(auto-fit, minmax(min(100%, 26rem), 1fr));
  gap: 1.25rem;
  align-items: start;
}

.source { --code-min-height: 21rem; --code-max-height: 21rem; border-top: 4px solid var(--side) }
.source .row { --gap: 0.25rem; align-items: center }
.side-name { width: 12rem; font-weight: 650; color: var(--side) }
label.button { margin: 0; align-self: center }
label.button:focus-within { outline: 2px solid var(--ring) }
.leave-out { --code-min-height: 5.5rem; --code-max-height: 14rem }
.leave-out p { margin: 0 }
.problems { display: block }
.problems ul { margin: 0.25rem 0 0 }
.help p { max-width: 48rem }
