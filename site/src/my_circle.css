.overview { display: flex; flex-wrap: wrap; gap: 1.5rem; align-items: center; padding: clamp(1rem, 3vw, 2rem); background: var(--parchment) }
.overview > .stack { flex: 1 1 20rem }
.date { font: 600 clamp(1.5rem, 4vw, 2.2rem)/1.2 var(--font-heading) }
.place { display: grid }
dl { display: flex; flex-wrap: wrap; gap: 1rem 2.5rem; padding-top: 1rem; border-top: 1px solid var(--gold) }
dt { font-size: 0.875rem; color: var(--muted-foreground) }
dd { margin: 0; font: 600 1.25rem var(--font-heading) }
