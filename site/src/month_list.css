.months { display: grid; gap: 0.75rem; margin: 0; padding: 0; list-style: none }

.month {
  display: grid;
  grid-template-columns: 17rem minmax(0, 1fr);
  gap: 0.75rem 2rem;
  padding: 1.1rem 1.25rem;
  border: 1px solid var(--border);
  border-radius: var(--radius);
  background: var(--card);
  break-inside: avoid;
}

.month.upcoming { border-style: dashed; background: none }

.heading { display: flex; flex-wrap: wrap; align-content: start; align-items: center; gap: 0.2rem 0.6rem }
.heading h2 { margin: 0; font: 600 1.15rem var(--font-heading) }
.heading small { flex-basis: 100% }

.account { display: grid; align-content: start; gap: 0.45rem }
.entry { display: flex; gap: 0.5rem; font-variant-numeric: tabular-nums }
.entry :global(svg) { flex: none; margin-top: 0.2em }
.entry > :last-child { margin-inline-start: auto; white-space: nowrap }
.entry > div { display: flex; flex-wrap: wrap; align-items: baseline; gap: 0 0.75rem }
.details { color: var(--muted-foreground) }
.details small + small::before { content: " · " }
.rent { font-weight: 600 }

.bar { display: flex; gap: 2px; height: 6px; margin-bottom: 0.2rem; overflow: hidden; border-radius: 3px; background: var(--accent) }
.bar.overdue { background: color-mix(in srgb, var(--destructive) 25%, transparent) }
.bar span { min-width: 3px; background: var(--success-mark) }
.bar .late { background: var(--warning-mark) }

@media (max-width: 50rem) {
  .month { grid-template-columns: minmax(0, 1fr); padding: 1rem }
}
