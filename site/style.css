@import "stet/look";

/* The build works out the page's colors from this one. `stet doc PAGE-PARTS.look` has the other settings, and the classes. */
@palette { color: #1d4e89; gray: cool }

body { font-variant-numeric: tabular-nums }

.account-link { display: flex; align-items: center; gap: 0.5rem; color: inherit; text-decoration: none }
button.link svg { margin-inline-start: 0.4rem }
.fields { display: grid; grid-template-columns: repeat(auto-fit, minmax(10rem, 1fr)); gap: 1rem }
.pair { display: grid; grid-template-columns: 1fr 1fr; gap: 1rem }
.short-form { max-width: 28rem }
.wide-form { max-width: none }
.titled { display: grid; min-width: 0; overflow-wrap: anywhere }
.titled h2 { margin: 0 }
.titled small { color: var(--muted-foreground) }

/* A tone for what's in doubt while a run is quiet. Red is for a miss, and amber for an offer. */
:root { --quiet: light-dark(#a21caf, #f0abfc) }
.quiet { color: var(--quiet) }
p.quiet { margin: 0 }
.badge.quiet { background: var(--quiet); color: var(--card) }

/* A line about the trip before or after a run. */
.trip { display: flex; gap: 0.5rem; margin: 0; overflow-wrap: anywhere }
.trip > svg { flex: none; margin-top: 0.2rem; color: var(--muted-foreground) }

/* The one time that a driver or a receiver needs, beside what they can do about it. */
.spotlight { display: grid; grid-template-columns: repeat(auto-fit, minmax(min(18rem, 100%), 1fr)); align-items: center; gap: 1rem 2rem; padding: 1rem; border-radius: var(--radius); background: var(--selected) }
.spotlight.urgent { background: var(--destructive-soft) }
.spotlight .row > button:not(.primary) { border: 1px solid var(--border); background: var(--card) }
.spotlight p { margin: 0 }
.figure { font-size: 1.9rem; font-weight: 700; line-height: 1.25; letter-spacing: -0.02em }
.expected .figure { font-size: 3rem; line-height: 1.1 }
button.large { width: 100%; height: auto; min-height: 3.25rem; font-size: 1.1rem; white-space: normal }

.entrance { max-width: 28rem; padding-top: 10vh }
.wordmark { display: flex; justify-content: center; align-items: center; gap: 0.6rem; font-size: 1.3rem; font-weight: 700; color: var(--primary-text) }

.sign-in { width: 100%; max-width: 24rem; margin-inline: auto }
.signed-out { visibility: hidden }
.sign-in-again { width: 26rem; border: 0; background: none; box-shadow: none }
.sign-in-again[open] { display: grid; gap: 1rem }
.sign-in-again > .row { order: -1 }
.sign-in-again::backdrop { background: var(--background) }
fieldset[name=code] { display: contents }
