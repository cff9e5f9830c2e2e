.suggestion { display: flex; flex-wrap: wrap; padding: 0; overflow: hidden }
.about { flex: 3 1 24rem; padding: 1.5rem; --gap: 0.75rem }
.first-turn { flex: 2 1 20rem; display: grid; gap: 0.25rem; align-content: center; padding: 1.5rem; background: var(--parchment) }
.date { font: 600 1.7rem/1.2 var(--font-heading) }

/* Each gathering is a bead on a string, and the newcomer's is the last. */
ol { display: flex; flex-wrap: wrap; row-gap: 0.5rem; margin: 0.75rem 0 0; padding: 0; list-style: none }
li { display: grid; grid-template-rows: 2.25rem auto; place-items: center; width: 2.6rem; margin: 0; font-size: 0.75rem; color: var(--muted-foreground); background: linear-gradient(var(--gold) 0 0) 0 calc(1.125rem - 1px) / 100% 2px no-repeat }
.bead { display: grid; place-items: center; width: 0.9rem; aspect-ratio: 1; border-radius: 50%; background: var(--gold) }
.yours { font-weight: 700; color: var(--primary-text); background-size: 50% 2px }
.yours .bead { width: 2.25rem; font-size: 1rem; color: var(--primary-foreground); background: var(--primary) }
