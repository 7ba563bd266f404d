.use-free { background: var(--background) }
.use-unused { background: var(--muted); color: var(--muted-foreground) }
.use-waiting { background: light-dark(#fff2b3, #54480c) }
.use-booked { background: light-dark(#c9def2, #1c3d5e) }
.use-on_loan { background: #1d5fa8; color: white }
.use-overdue { background: #b3261a; color: white }
.use-out_of_service { background: #505a5f; color: white }
.use-restoring { background: repeating-linear-gradient(135deg, light-dark(#d5d7d9, #454545) 0 3px, var(--muted) 3px 7px) }

.strip { display: flex; gap: 2px }
.strip span { width: 1.5rem; min-width: 0; border: 1px solid var(--border); font-size: 0.7rem; line-height: 1.6rem; text-align: center }
.strip .weekend { border-bottom: 2px solid var(--input) }

.legend { display: flex; flex-wrap: wrap; gap: 0.25rem 1.25rem; padding: 0; list-style: none; font-size: 0.875rem }
.legend li { display: flex; align-items: center; gap: 0.4rem; margin: 0 }
.legend span { width: 1rem; height: 1rem; border: 1px solid var(--input) }
