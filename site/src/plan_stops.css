.stop { flex: 1; display: grid; grid-template-columns: minmax(6rem, 1fr) 31rem 10rem 2rem; align-items: center; gap: 0.5rem 1rem; min-width: 0; padding-block: 0.3rem; overflow-wrap: anywhere }
.fixed { padding: 0 0.8rem 0 2.55rem; margin-bottom: -0.75rem }
.stop-fields { display: grid; grid-template-columns: 3fr 3fr 4fr 4fr; gap: 0.5rem }
.stop-fields :global(label) { font-size: 0.8rem; color: var(--muted-foreground) }
.picker :global(input) { width: min(24rem, 100%) }
.arrival { display: grid; align-content: center; min-height: 2.75rem }

@media (max-width: 1000px) {
  .stop { grid-template-columns: 1fr auto }
  .fixed { row-gap: 0; margin-bottom: 0 }
  .stop > button { grid-area: 1 / 2 }
  .stop > div, .stop > span { grid-column: 1 / -1 }
  .stop-fields { grid-template-columns: repeat(2, minmax(0, 1fr)) }
}
