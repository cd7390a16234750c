@import "stet/look";

/* Ink blue on warm paper leaves green, amber and red free to say how a month went. */
@palette { color: #274c77; gray: warm }

:root {
  --font-heading: "Iowan Old Style", Charter, "Palatino Linotype", Georgia, serif;
  --radius: 0.6rem;
}

.brand, .wordmark { font: 600 1.2rem var(--font-heading) }
.screen :where(p) { margin: 0; max-width: none }
.screen > :not(dialog) { margin-block: 0 1.5rem }
.screen hgroup p { margin-top: 0.25rem }
.screen > header .actions > button { flex-grow: 1 }
.list small { white-space: normal; overflow-wrap: anywhere }
.screen:has(> .form-card) { max-width: 48rem }
.form-card { max-width: none }
#time-zone, #destination { width: 100%; margin-top: 0.35rem }
.as-typed { white-space: pre-line; overflow-wrap: anywhere }
.points { display: grid; gap: 0.4rem; margin: 0; padding-inline-start: 1.2rem; list-style: disc }
.hint { display: block; margin-top: 0.3rem; color: var(--muted-foreground) }

/* The screens that a visitor can reach */
.doorway { display: grid; grid-template-columns: 1fr 1fr; min-height: 100dvh }
.doorway > aside { display: grid; align-content: center; gap: 1.25rem; padding: clamp(1.5rem, 6vw, 6rem); background: #1c3757; color: #f6f1e7; font-size: 1.1rem }
.doorway > main { align-self: center; justify-self: center; width: min(100%, 27rem); padding: 1.5rem }
.doorway > aside p { margin: 0 }
.wordmark { display: flex; align-items: center; gap: 0.5rem }
.motto { font: 600 clamp(1.7rem, 4vw, 3.2rem) / 1.1 var(--font-heading) }

@media (max-width: 44rem) {
  .doorway { grid-template: auto 1fr / 1fr }
  .doorway > main { align-self: start }
}

.sign-in { width: 100%; max-width: 24rem; margin-inline: auto }
.signed-out { visibility: hidden }
.sign-in-again { width: 26rem; border: 0; background: none; box-shadow: none }
.sign-in-again[open] { display: grid; gap: 1rem }
.sign-in-again > .row { order: -1 }
.sign-in-again::backdrop { background: var(--background) }

/* A statement's cards */
.months { display: grid; gap: 0.75rem; margin: 0; padding: 0; list-style: none }

.month {
  display: grid;
  grid-template-columns: 17rem minmax(0, 1fr);
  gap: 0.75rem 2rem;
  padding: 1.1rem 1.25rem;
  border: 1px solid var(--border);
  border-radius: var(--radius);
  background: var(--card);
  break-inside: avoid;
}

.heading { display: flex; flex-wrap: wrap; align-content: start; align-items: center; gap: 0.2rem 0.6rem }
.heading :is(h2, h3) { margin: 0; font: 600 1.15rem var(--font-heading) }
.heading small { flex-basis: 100% }

.account { display: grid; align-content: start; gap: 0.45rem }
.entry { display: flex; gap: 0.5rem; font-variant-numeric: tabular-nums }
.entry svg { flex: none; margin-top: 0.2em }
.entry > :last-child { margin-inline-start: auto; white-space: nowrap }
.entry > div { display: flex; flex-wrap: wrap; align-items: baseline; gap: 0 0.75rem; overflow-wrap: anywhere }
.details { color: var(--muted-foreground) }
.details small + small::before { content: " · " }
.rent { font-weight: 600 }

@media (max-width: 50rem) {
  .month { grid-template-columns: minmax(0, 1fr); padding: 1rem }
}

/* Forms */
.pair { display: grid; grid-template-columns: repeat(auto-fit, minmax(9.5rem, 1fr)); align-items: start; gap: 1rem }
.preview { min-height: 2.5rem; padding: 0.6rem 0.8rem; border-radius: var(--radius); background: var(--secondary) }
.outlook { display: grid; gap: 0.35rem }
.outlook h3 { margin: 0; font: 600 1em var(--font-sans); overflow-wrap: anywhere }
.outlook .preview + h3 { margin-top: 0.5rem }
.fee-changes { margin: 0; padding: 0; list-style: none }

@media screen {
  .print-only { display: none }
}

@media print {
  .actions, .buttons, [role=tablist] { display: none }
}
