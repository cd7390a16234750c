.shortfall { display: grid; gap: 0.3rem; margin-top: 0.3rem; padding: 0.75rem 1rem; border-radius: var(--radius); background: var(--warning-soft) }
.verdict { display: flex; flex-wrap: wrap; justify-content: space-between; gap: 0 1rem; font-weight: 600 }
.hopeful { color: var(--primary-text); font-weight: 500 }
