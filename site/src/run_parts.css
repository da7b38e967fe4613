.route { --station: 2rem; display: grid; grid-template-columns: repeat(auto-fit, minmax(9.5rem, 1fr)); row-gap: 1rem; margin: 0; padding: 0; list-style: none }
.route li { position: relative; display: grid; align-content: start; margin: 0; padding-inline-end: 0.75rem; overflow-wrap: anywhere }
.route strong, .route .when { color: var(--foreground) }
.route strong { margin-top: 0.4rem; font-weight: 500 }
.route .when { font-size: 1.2rem; font-weight: 650 }
.route .passed strong, .route .passed .when { color: var(--muted-foreground); font-weight: 400 }
.route .outcome { font-size: 0.85rem; font-weight: 500 }

/* The line to the next station is dashed until the truck has set out on it. */
.route li:not(:last-child)::before {
  content: ""; position: absolute; top: calc(var(--station) / 2 - 1px); inset-inline: calc(var(--station) + 4px) 4px;
  border: 0 dashed var(--input); border-top-width: 2px;
}
.route li.passed::before { border-style: solid; border-color: var(--primary-text) }

.station { display: grid; place-items: center; width: var(--station); height: var(--station); border: 2px solid; border-radius: 50% }
.station.current { background: currentColor }
.station.current :global(svg) { color: var(--card) }

.rescue { display: flex; gap: 0.75rem; padding: 0.75rem 1rem; border-radius: var(--radius); background: var(--warning-soft); color: var(--warning) }
.rescue.needed { background: var(--destructive-soft); color: var(--destructive) }
.rescue > :global(svg) { flex: none; width: 1.25rem; height: 1.25rem; margin-top: 0.1rem }
.rescue .headline { margin: 0; font-weight: 650 }
.rescue ul { margin: 0; padding: 0; list-style: none; color: var(--foreground) }
.phone { white-space: nowrap }

@media (max-width: 640px) {
  .route { grid-template-columns: 1fr; row-gap: 0 }
  .route li { grid-template-columns: var(--station) 1fr auto; column-gap: 0.75rem; padding: 0 0 1rem }
  .route li:last-child { padding: 0 }
  .route .station { grid-row: span 2 }
  .route strong { margin: 0 }
  .route .offer { grid-column: 2 }
  .route .when { grid-row: span 2; font-size: 1.05rem }
  .route li:not(:last-child)::before {
    inset-block: calc(var(--station) + 2px) 2px; inset-inline: calc(var(--station) / 2 - 1px) auto;
    border-top-width: 0; border-inline-start-width: 2px;
  }
}
