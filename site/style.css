@import "stet/look";

/* Ink blue on warm paper leaves green, amber and red free to say how a month went. */
@palette { color: #274c77; gray: warm }

:root {
  --font-heading: "Iowan Old Style", Charter, "Palatino Linotype", Georgia, serif;
  --radius: 0.6rem;
}

.brand, .wordmark { font: 600 1.2rem var(--font-heading) }
.screen :where(p) { margin: 0; max-width: none }
.screen > :not(dialog) { margin-block: 0 1.5rem }
.screen hgroup p { margin-top: 0.25rem }
.screen > header .actions > button { flex-grow: 1 }
.list small { white-space: normal; overflow-wrap: anywhere }
.screen:has(> .form-card) { max-width: 48rem }
.form-card { max-width: none }
#time-zone { width: 100%; margin-top: 0.35rem }
.as-typed { white-space: pre-line; overflow-wrap: anywhere }
.points { display: grid; gap: 0.4rem; margin: 0; padding-inline-start: 1.2rem; list-style: disc }
.hint { display: block; margin-top: 0.3rem; color: var(--muted-foreground) }

/* The screens that a visitor can reach */
.doorway { display: grid; grid-template-columns: 1fr 1fr; min-height: 100dvh }
.doorway > aside { display: grid; align-content: center; gap: 1.25rem; padding: clamp(1.5rem, 6vw, 6rem); background: #1c3757; color: #f6f1e7; font-size: 1.1rem }
.doorway > main { align-self: center; justify-self: center; width: min(100%, 27rem); padding: 1.5rem }
.doorway > aside p { margin: 0 }
.wordmark { display: flex; align-items: center; gap: 0.5rem }
.motto { font: 600 clamp(1.7rem, 4vw, 3.2rem) / 1.1 var(--font-heading) }

@media (max-width: 44rem) {
  .doorway { grid-template: auto 1fr / 1fr }
  .doorway > main { align-self: start }
}

.sign-in { width: 100%; max-width: 24rem; margin-inline: auto }
.signed-out { visibility: hidden }
.sign-in-again { width: 26rem; border: 0; background: none; box-shadow: none }
.sign-in-again[open] { display: grid; gap: 1rem }
.sign-in-again > .row { order: -1 }
.sign-in-again::backdrop { background: var(--background) }
fieldset[name=code] { display: contents }

/* Forms */
.pair { display: grid; grid-template-columns: repeat(auto-fit, minmax(9.5rem, 1fr)); align-items: start; gap: 1rem }
.preview { min-height: 2.5rem; padding: 0.6rem 0.8rem; border-radius: var(--radius); background: var(--secondary) }
.fee-changes { margin: 0; padding: 0; list-style: none }

@media print {
  .actions, .buttons, [role=tablist] { display: none }
}
