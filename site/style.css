@import "stet/look";

/* The build works out the page's colors from this one. `stet doc PAGE-PARTS.look` has the other settings, and the classes. */
@palette { color: #8c1d2c; gray: warm }

:root {
  --font-size: 16px;
  --font-heading: "Iowan Old Style", "Palatino Linotype", Georgia, "Liberation Serif", serif;
  --radius: 0.6rem;
  --gold: #d9a321;
  --green: #1f6b45;
  --red: #8c1d2c;
  --parchment: light-dark(#fbf3e1, #2b2419);
  /* This is drawn after the tibeb, the woven border of a netela. */
  --weave:
    conic-gradient(from 135deg at 50% 0, var(--gold) 90deg, transparent 0) 0 0 / 16px 8px,
    repeating-linear-gradient(90deg, var(--green) -8px 8px, var(--red) 8px 24px);
}

h1 { font-size: 2rem }
h2 { font-size: 1.4rem }
h3 { font-size: 1.25rem }
h1, h2, h3 { font-family: var(--font-heading) }
h1, h2, h3, p, li, .email { overflow-wrap: anywhere }
.card p { margin-block: 0 }
.list li > div, .list small { white-space: normal }
[role=tablist] { column-gap: clamp(0.75rem, 3vw, 1.5rem) }
section { border-color: var(--gold) }

.woven-band { height: 8px; background: var(--weave) }
.shell > header::after { content: ""; position: absolute; inset: 100% 0 auto; height: 8px; background: var(--weave) }
.brand { font-family: var(--font-heading); font-size: 1.2rem; color: var(--primary-text) }

.eyebrow { font-size: 0.78rem; font-weight: 700; letter-spacing: 0.07em; text-transform: uppercase; color: var(--primary-text) }
.notice { padding: 1rem 1.25rem; border-radius: var(--radius); background: var(--parchment); --gap: 0.5rem }
blockquote { overflow-wrap: anywhere; white-space: pre-line }
.with-icon { display: flex; gap: 0.5rem; align-items: start }
.with-icon > svg { flex: none; margin-top: 0.2em; color: var(--primary-text) }

.hosting-order small { margin-inline-start: auto }

dialog.roomy { width: 42rem }
.form-card { max-width: 46rem }
.field { display: grid; gap: 0.25rem; align-content: start }
.field-pair { display: grid; gap: 1rem; grid-template-columns: repeat(auto-fit, minmax(min(13rem, 100%), 1fr)) }
.private-fields { padding: 1rem; border-radius: var(--radius); background: var(--parchment) }

.welcome { margin-block: 1.5rem; text-align: center; --gap: 0.5rem }
.welcome p { max-width: 32rem; margin-inline: auto }
.welcome h1 { font-size: clamp(2rem, 7vw, 3rem) }
.sign-in { width: 100%; max-width: 24rem; margin-inline: auto }
.signed-out { visibility: hidden }
.sign-in-again { width: 26rem; border: 0; background: none; box-shadow: none }
.sign-in-again[open] { display: grid; gap: 1rem }
.sign-in-again > .row { order: -1 }
.sign-in-again::backdrop { background: var(--background) }
fieldset[name=code] { display: contents }
