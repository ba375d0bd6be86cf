.ring, .mini {
  --steel: light-dark(#c3d0df, #3d4d61);
  --steel-edge: light-dark(#7488a1, #7c90a9);
  --well: light-dark(#f3f6fa, #131a23);
  --damage: #c9302c;
}

.ring { position: relative; container-type: inline-size; width: 100%; max-width: clamp(28rem, 100dvh - 15.5rem, 40rem); margin-inline: auto }
.ring > svg, .mini { display: block; width: 100%; height: auto }

.casing { fill: var(--well); stroke: var(--border); stroke-width: 5 }
.hub { fill: var(--card); stroke: var(--steel-edge); stroke-width: 2 }
.axis { stroke: var(--primary); stroke-width: 2 }

.blade { fill: var(--steel); stroke: var(--steel-edge); stroke-width: 1; stroke-linejoin: round; transition: fill 0.15s }
.blade.vacant { fill: var(--well); stroke-dasharray: 4 4 }
.blade.damaged { fill: var(--damage); stroke: var(--damage) }
.mini .blade { stroke-width: 3 }
.mini .blade.vacant { stroke-dasharray: 8 10 }

.slot { cursor: pointer; outline: none }
.slot:hover .blade:not(.damaged) { fill: color-mix(in srgb, var(--primary) 25%, var(--steel)) }
.slot.across .blade { stroke: var(--primary); stroke-width: 2.5 }
.slot[aria-pressed=true] .blade { fill: var(--primary); stroke: var(--primary); stroke-width: 2.5 }
.slot[aria-pressed=true] .blade.vacant { fill: color-mix(in srgb, var(--primary) 22%, var(--card)) }
.slot[aria-pressed=true] .blade.damaged { fill: var(--damage); stroke-width: 3.5 }
.slot:focus-visible .blade { stroke: var(--foreground); stroke-width: 3.5 }

text { text-anchor: middle; dominant-baseline: central; font-variant-numeric: tabular-nums }
.slot-number { fill: var(--muted-foreground); font-size: 12px }
.slot:is(.across, [aria-pressed=true]) .slot-number { fill: var(--primary-text); font-size: 15px; font-weight: 700 }
.blade-label { fill: var(--foreground); font-size: 9.5px; pointer-events: none }
.blade-serial { font-weight: 650 }
.slot[aria-pressed=true] .blade-label { fill: var(--primary-foreground) }
.slot .blade.damaged + .blade-label { fill: white }

.hub-text { position: absolute; inset: 35%; display: grid; place-content: center; text-align: center; font-size: max(2.5cqi, 0.65rem); line-height: 1.3; color: var(--muted-foreground); pointer-events: none }
.hub-text :global(strong) { color: var(--foreground); font-size: 5.2cqi; font-variant-numeric: tabular-nums }

/* On a phone the words on a blade would be too small to read. */
@media screen and (width < 28rem) {
  .blade-label { display: none }
  .slot-number { font-size: 16px }
}
