figure { flex: 0 1 27rem; margin: 0 auto }
figcaption { font-size: 0.85rem; text-align: center; color: var(--muted-foreground) }
svg { display: block; width: 100%; height: auto }
text { font-size: 14px; fill: var(--foreground) }
.path { fill: none; stroke: var(--gold); stroke-width: 3 }
.total { font: 600 24px var(--font-heading) }
.households { fill: var(--muted-foreground) }
.seat circle { fill: var(--card); stroke: var(--gold); stroke-width: 2.5 }
.place, .mine .name, .next .name { font-weight: 700 }
.mine circle { fill: var(--red); stroke: var(--red) }
.next circle { fill: var(--green); stroke: var(--green) }
.mine .place, .next .place { fill: white }
