/* The marks differ in shape as well as color, for people who can't tell red from green. */
.marks { display: inline-flex; align-items: center; gap: 3px; vertical-align: middle }
.mark { display: inline-block; width: 10px; height: 10px; border-radius: 50%; background: var(--success-mark) }
.mark[data-standing=paid_late] { border-radius: 2px; background: var(--warning-mark) }
.mark[data-standing=overdue] { height: 18px; border-radius: 2px; background: var(--destructive) }
.mark[data-standing=in_grace] { border: 2px solid var(--primary-text); background: none }

.legend { --gap: 1.25rem }
.legend small { display: inline-flex; align-items: center; gap: 0.4rem }
