.timeline { --names: 12rem; position: relative; margin-inline-end: 1.25rem; padding-block: 1.6rem; direction: ltr }
.axis { position: absolute; inset: 1.4rem 0 1.4rem var(--names) }
.mark, .now { position: absolute; inset-block: 0; border-left: 1px solid var(--border); font-size: 0.8rem; white-space: nowrap }
.mark span, .now span { position: absolute; translate: -50% }
.mark span { bottom: 100%; color: var(--muted-foreground) }
.now { z-index: 1; border-color: var(--foreground); pointer-events: none }
.now span { top: 100%; font-weight: 600 }

.stop { display: grid; grid-template-columns: var(--names) 1fr; align-items: center; padding-block: 0.3rem }
.name { position: relative; display: grid; padding-right: 0.75rem; overflow-wrap: anywhere }
.track { position: relative; display: flex; align-items: center; height: 2.25rem }
.track > span { position: absolute }

.bar-open, .bar-offered, .bar-missed { height: 100% }
.bar-open { background: color-mix(in oklab, var(--success-mark) 16%, transparent) }
.bar-offered { background: color-mix(in oklab, var(--warning-mark) 45%, transparent) }
.bar-missed { background: repeating-linear-gradient(135deg, var(--destructive) 0 2px, var(--destructive-soft) 2px 6px) }
.bar-driving { height: 3px; background: var(--primary-text) }
.bar-waiting { border-top: 4px dotted var(--primary-text) }
.bar-unloading { height: 1rem; border-radius: 3px; background: var(--primary-text) }
.behind { --primary-text: var(--input) }
.planned { width: 0.65rem; height: 0.65rem; border: 2px solid var(--foreground); background: var(--card); rotate: 45deg }
.track .planned { translate: -50% }

.legend { display: flex; flex-wrap: wrap; gap: 0.4rem 1.25rem; margin: 0; padding: 0; list-style: none; font-size: 0.85rem; color: var(--muted-foreground) }
.legend li { display: flex; align-items: center; gap: 0.4rem; height: 1rem; margin: 0 }
.swatch { width: 1.25rem }

@media (max-width: 640px) {
  .timeline { --names: 0rem; margin-inline: 0.75rem }
  .stop { grid-template-columns: 1fr }
  .name { display: flex; justify-content: space-between; gap: 0.5rem; padding: 0 }
}
