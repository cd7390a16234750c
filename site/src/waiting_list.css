.waiting { padding: 1rem 1.25rem 0.25rem; border-radius: var(--radius); background: var(--selected) }
.list > li { flex-wrap: wrap }
.report { flex: 1 1 16rem; overflow-wrap: anywhere }
.report small { display: block; color: var(--muted-foreground) }
.buttons { flex: none }
