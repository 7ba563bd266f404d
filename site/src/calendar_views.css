.use-free { background: var(--background) }
.use-unused { background: var(--muted); color: var(--muted-foreground) }
.use-waiting { background: light-dark(#fff2b3, #54480c) }
.use-booked { background: light-dark(#c9def2, #1c3d5e) }
.use-on_loan { background: #1d5fa8; color: white }
.use-overdue { background: #b3261a; color: white }
.use-returned { background: light-dark(#cce2d8, #1b4332) }
.use-out_of_service { background: #505a5f; color: white }
.use-restoring { background: repeating-linear-gradient(135deg, light-dark(#dfe1e3, #3c3c3c) 0 3px, var(--muted) 3px 7px) }

.strip { display: flex; gap: 2px }
.strip span { width: 1.5rem; min-width: 0; border: 1px solid var(--border); font-size: 0.7rem; line-height: 1.6rem; text-align: center }
.strip .day-off { border-bottom: 2px solid var(--input) }

.legend { display: flex; flex-wrap: wrap; gap: 0.25rem 1.25rem; padding: 0; list-style: none; font-size: 0.875rem }
.legend li { display: flex; align-items: center; gap: 0.4rem; margin: 0 }
.legend span { width: 1rem; height: 1rem; border: 1px solid var(--input) }

header .end { --gap: 1.25rem }
.month { display: grid; grid-template-columns: repeat(7, minmax(0, 1fr)); gap: 2px }
.weekday { padding: 0.25rem 0.4rem; font-size: 0.875rem }
.day { position: relative; display: flex; flex-direction: column; min-height: 5.5rem; padding: 0.3rem 0.4rem; border: 1px solid var(--border); line-height: 1.25 }
.day b { overflow-wrap: anywhere }
.day small { overflow: hidden; color: inherit; font-size: 0.8rem; text-overflow: ellipsis; white-space: nowrap }
.day .holiday { font-style: italic; white-space: normal; overflow-wrap: anywhere }
.day:not(.use-free) a { color: inherit }
.day:is([aria-current], :has(a:hover, button:hover)) { outline: 3px solid var(--foreground); outline-offset: -2px }

/* The date's link covers its whole day. */
.day button { position: static; align-self: start; min-width: 0; min-height: 0; font: inherit }
.day :is(a, button)::after { content: ""; position: absolute; inset: 0 }

@media (max-width: 40rem) {
  .strip span { width: 1.35rem }
  .day { min-height: 4rem; padding: 0.15rem; font-size: 0.75rem }
  .day small { font-size: 0.6rem }
}
