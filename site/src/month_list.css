.month.upcoming { border-style: dashed; background: none }

.bar { display: flex; gap: 2px; height: 6px; margin-bottom: 0.2rem; overflow: hidden; border-radius: 3px; background: var(--accent) }
.bar.overdue { background: color-mix(in srgb, var(--destructive) 25%, transparent) }
.bar span { min-width: 3px; background: var(--success-mark) }
.bar .late { background: var(--warning-mark) }
