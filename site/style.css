@import "stet/look";

/* The build works out the page's other colors from this steel blue. */
@palette { color: #1f5fa8; gray: cool }

:root { --radius: 0.5rem }

.account-menu { height: auto; margin-inline-start: auto; text-align: start }
.account-menu small { display: block; color: var(--muted-foreground); font-weight: 400; line-height: 1.1 }
.titled { display: flex; flex-wrap: wrap; align-items: center; gap: 0.25rem 0.75rem; overflow-wrap: anywhere }
.titled .badge { letter-spacing: normal }
main > .stats { margin-block-end: 1.5rem }
main > .alert { max-width: none; margin-block-end: 1.5rem; overflow-wrap: anywhere }
.reports { display: grid; gap: 0.25rem; margin: 0; padding: 0; list-style: none; overflow-wrap: anywhere }
.reports > li { margin: 0 }
.tally { margin-inline-end: auto; align-self: center }
.weigh-list { min-height: 9rem; max-height: 45dvh }
label[for=takes] { margin-block-end: 0.35rem }
.short-form { max-width: 26rem }

/* Getting in */
.porch { max-width: 28rem; padding-block-start: 10vh }
.porch > .brand { display: flex; align-items: center; gap: 0.6rem; color: inherit; font-size: 1.5rem; font-weight: 650; text-decoration: none }
.porch > .brand svg { width: 2.25rem; height: 2.25rem; color: var(--primary-text) }
.porch h1 { font-size: 1.3rem }
.sign-in, .sign-in > button, .sign-in form > button { width: 100% }
.signed-out { visibility: hidden }
.sign-in-again { width: 26rem; border: 0; background: none; box-shadow: none }
.sign-in-again[open] { display: grid; gap: 1rem }
.sign-in-again > .row { order: -1 }
.sign-in-again::backdrop { background: var(--background) }
fieldset[name=code] { display: contents }

/* The list of rotors */
.rotor-cards { display: grid; grid-template-columns: repeat(auto-fill, minmax(min(21rem, 100%), 1fr)); gap: 1rem; padding: 0; list-style: none }
.rotor-cards > li { margin: 0 }
.rotor-card { display: grid; grid-template-columns: 7.5rem minmax(0, 1fr); align-items: center; gap: 1.25rem; height: 100%; color: inherit; text-decoration: none }
.rotor-card:hover { border-color: var(--primary) }
.rotor-card > div { display: grid; justify-items: start; gap: 0.25rem }
.rotor-card > div > * { margin: 0 }
.rotor-card .badge { margin-block: 0.15rem 0.35rem }
.rotor-card h2 { font-size: 1.1rem; overflow-wrap: anywhere }

/* One rotor */
.standing { --tone: var(--primary-text); display: flex; flex-wrap: wrap; align-items: center; gap: 0.5rem 0.85rem; min-height: 3.75rem; padding: 0.65rem 1rem; border: 1px solid color-mix(in srgb, var(--tone) 30%, transparent); border-radius: var(--radius); background: color-mix(in srgb, var(--tone) 7%, var(--card)) }
.standing[data-stage=damaged] { --tone: var(--destructive) }
.standing[data-stage=ready] { --tone: var(--warning) }
.standing[data-stage=approved] { --tone: var(--success) }
.standing > svg { width: 1.4rem; height: 1.4rem; color: var(--tone) }
.standing > button:not(.primary) { border: 1px solid var(--input); background: var(--card) }
.standing > div { flex: 1 1 14rem; overflow-wrap: anywhere }
.bench { display: grid; grid-template-columns: minmax(0, 1fr) minmax(20rem, 27rem); align-items: start; gap: 2rem }
@media (width < 52rem) { .bench { grid-template-columns: minmax(0, 1fr); gap: 1rem } }
.slot-panel > .row:first-child { --gap: 0.25rem }
.slot-panel h2 { min-width: 4.25rem; text-align: center }
.serial { font-family: var(--font-mono, ui-monospace, monospace); font-size: 0.93em; overflow-wrap: anywhere }
.part-number, .takes { overflow-wrap: anywhere }
span.part-number { display: block; color: var(--muted-foreground); font-size: 0.875em }
.facing { display: grid; grid-template-columns: repeat(2, minmax(0, 1fr)); gap: 0.75rem }
.tile { display: grid; align-content: start; justify-items: start; gap: 0.1rem; padding: 0.7rem 0.85rem; border: 1px solid transparent; border-radius: var(--radius); background: var(--muted) }
.tile > small { color: var(--muted-foreground) }
.tile > strong { font-size: 1.3rem; font-variant-numeric: tabular-nums }
.tile.vacant { border: 1px dashed var(--input); background: none; color: var(--muted-foreground) }
.tile.damaged { background: color-mix(in srgb, var(--destructive) 10%, var(--card)) }
.tile > .reports { color: var(--destructive); font-size: 0.875em }
.gauge { display: grid; gap: 0.3rem }
.gauge meter { width: 100% }
.offer { --gap: 0.6rem; padding: 0.9rem 1rem; border-radius: var(--radius); background: var(--selected) }
.offer.lacking { background: var(--warning-soft) }
.moves { display: grid; grid-template-columns: auto minmax(0, 1fr) auto; gap: 0.25rem; padding: 0; list-style: none }
.moves > li { display: grid; grid-column: 1 / -1; grid-template-columns: subgrid; align-items: baseline; gap: 0.75rem; margin: 0; padding: 0.45rem 0.7rem; border-radius: calc(var(--radius) - 2px); background: var(--card); font-variant-numeric: tabular-nums }
.moves .incoming { display: inline-grid }
.moves del { color: var(--muted-foreground) }
.plan .moves { max-height: 50dvh; overflow-y: auto }
.plan .moves > li { background: var(--muted) }
.picker { display: grid; grid-template-columns: minmax(0, 1fr) auto; align-items: start; gap: 0.5rem }
.picker input { width: 100% }
.picker > :not(div, button), .picker > [role=status] { grid-column: 1 / -1 }
.picker > [role=status]:empty { position: absolute }
.picker .alert { margin: 0; overflow-wrap: anywhere }

/* A phone has no room for the weights, which the slot's panel shows. */
@media screen and (width < 40rem) {
  .pairs :is(th, td):is(:nth-child(3), :nth-child(4), :nth-child(6)) { display: none }
  .pairs :is(th, td) { padding-inline: 0.3rem }
  .pairs td { white-space: normal }
}

/* On paper, a rotor's screen is its build sheet. */
@media screen { .paper-only { display: none } }
@media print {
  .slot-panel, .account-menu, .screen-only, main button:not(th button), [role=tablist] { display: none }
  .bench { grid-template-columns: minmax(0, 1fr) }
}

/* History */
.history { display: grid; padding: 0; list-style: none }
.history > li { display: grid; grid-template-columns: auto minmax(0, 1fr) auto; align-items: center; gap: 0.1rem 0.75rem; margin: 0; padding-block: 0.5rem; overflow-wrap: anywhere }
.history > li + li { border-block-start: 1px solid var(--border) }
.history p { margin: 0 }
.history svg { box-sizing: content-box; width: 0.95rem; height: 0.95rem; padding: 0.4rem; border-radius: 50%; background: var(--muted) }
.history-pages:empty { display: none }
@media (width < 52rem) { .history small { grid-column: 2 } }
