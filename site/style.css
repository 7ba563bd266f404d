@import "stet/look";

/* The look of a plain government service: black on white, square corners, blue links and one green button. */
@palette { color: #1d5fa8; gray: neutral }

:root {
  --radius: 0px;
  --font-size: 16px;
  --font-sans: "Helvetica Neue", Arial, "Liberation Sans", sans-serif;
  --font-heading: var(--font-sans);
  --focus: #ffdd00;
}

/* The frame */
.site { display: flex; flex-direction: column; min-height: 100dvh }
.width { width: 100%; max-width: 72rem; margin-inline: auto; padding-inline: 1rem }
.masthead { background: #0b0c0c; color: white; border-bottom: 8px solid #1d5fa8 }
.masthead .width { display: flex; flex-wrap: wrap; align-items: center; gap: 0.25rem 2rem; padding-block: 0.75rem }
.masthead a { color: inherit; font-size: 1.25rem; text-decoration: none }
.county { display: flex; align-items: center; gap: 0.5rem; font-size: 1.5rem; font-weight: 700 }
.county svg { width: 1.6rem; height: 1.6rem }
.service-bar { background: var(--secondary); border-bottom: 1px solid var(--border) }
.service-bar .width, .service-bar nav { display: flex; flex-wrap: wrap; column-gap: 1.5rem }
.service-bar .width { justify-content: space-between }
.service-bar .row { --gap: 1rem; min-height: 2.5rem }
.service-bar nav a { padding-block: 0.8rem 0.55rem; border-bottom: 4px solid transparent; font-weight: 700; text-decoration: none }
.service-bar nav a:is(:hover, [aria-current]) { border-color: currentColor }
.page { display: flex; flex-direction: column; gap: 1.75rem; padding-block: 2rem 4rem }
/* The error page is drawn inside the shell if that has loaded, and otherwise by itself. */
.page .page { padding: 0 }
.site-footer { margin-top: auto; padding-block: 1.5rem; background: var(--secondary); border-top: 1px solid var(--border); font-size: 0.875rem }

/* Text */
h1 { font-size: clamp(1.75rem, 5vw, 2.25rem); font-weight: 700; line-height: 1.15; overflow-wrap: anywhere }
h2 { font-size: 1.5rem; font-weight: 700 }
h3 { font-size: 1.125rem; font-weight: 700 }
hgroup p { font-size: 1.125rem; max-width: 48rem }
a:where(:not(.button)), button.link { color: var(--primary-text); text-decoration: underline; text-underline-offset: 0.15em }
:focus-visible:not([tabindex="-1"]) { outline: 3px solid var(--focus); outline-offset: 0; box-shadow: 0 0 0 5px #0b0c0c }

/* Forms */
.form { width: 100%; max-width: 30rem }
.form > button { justify-self: start; align-self: start }
.answers { max-width: 48rem }
.answers > .row { --gap: 1.25rem }
.field-row { display: grid; grid-template-columns: 1fr 1fr auto; gap: 0.75rem; align-items: end }
.field-row > button { align-self: end }
.field-row > .form-error { grid-column: 1 / -1 }
.pair { display: grid; grid-template-columns: 1fr 1fr; gap: 1rem }
.form-and-calendar { display: grid; grid-template-columns: minmax(0, 1fr); gap: 2.5rem; align-items: start }
@media (min-width: 64rem) { .form-and-calendar { grid-template-columns: 24rem minmax(0, 1fr) } }
input[type=radio] { flex: none; width: 1.5rem; height: 1.5rem }
label, legend { font-size: 1rem; font-weight: 700 }
label :is(input, select, textarea, small), label:has([type=radio], [type=checkbox]) { font-weight: 400 }
input:not([type=radio], [type=checkbox]), select, textarea { border: 2px solid var(--foreground) }
:is(button, .button).primary { background: #00703c; border-color: #00703c; color: white; font-weight: 700; border-bottom: 2px solid #002d18 }
:is(button, .button).primary:hover { background: #005a30 }
.field-error { font-size: 1rem; font-weight: 700 }
:is(div, fieldset):has(> .field-error) { padding-inline-start: 0.75rem; border-inline-start: 4px solid var(--destructive) }

/* Parts */
.inset { max-width: 48rem; padding: 0.75rem 1rem; border-inline-start: 8px solid var(--input) }
.attention { --tone: #1d5fa8; border: 4px solid var(--tone) }
.attention.urgent { --tone: #b3261a }
.attention > h2 { padding: 0.25rem 1rem 0.5rem; background: var(--tone); color: white; font-size: 1.125rem }
.attention > div { --gap: 0.75rem; padding: 1rem }
.concern { font-weight: 700 }
.offers:empty { display: none }
.badge { margin: 0; padding: 0.15rem 0.5rem; border-radius: 0; font-size: 0.875rem; font-weight: 700 }
.filters { display: grid; grid-template-columns: repeat(auto-fit, minmax(9rem, 1fr)); gap: 1rem; padding: 1rem; background: var(--secondary) }
.with-icon { display: flex; align-items: center; gap: 0.75rem }
.with-icon svg { flex: none; width: 1.5rem; height: 1.5rem }
.lines { display: grid; justify-items: start; line-height: 1.35 }
.lines small { color: var(--muted-foreground); font-size: 0.875rem; font-weight: 400 }
.with-aside { display: grid; grid-template-columns: minmax(0, 1fr); gap: 2.5rem }
.with-aside > * { display: flex; flex-direction: column; gap: 2.25rem }
.with-aside > aside > section { padding-top: 0.75rem; border-top: 3px solid var(--primary) }
.with-aside > aside h2 { font-size: 1.25rem }
@media (min-width: 56rem) { .with-aside { grid-template-columns: minmax(0, 1fr) 20rem } }
.facts > div { display: grid; grid-template-columns: minmax(7rem, 30%) minmax(0, 1fr); gap: 1rem; padding-block: 0.6rem; border-bottom: 1px solid var(--border) }
.facts dt { color: var(--foreground); font-size: 1rem; font-weight: 700 }
.facts dd { margin: 0; overflow-wrap: anywhere }
.figures { display: grid; grid-template-columns: repeat(auto-fit, minmax(9rem, 1fr)); gap: 1rem }
.figures > div { display: flex; flex-direction: column-reverse; justify-content: start; padding: 0.75rem 1rem; background: var(--secondary) }
.figures dt { color: var(--foreground); font-size: 1rem }
.figures dd { margin: 0; font-size: 2.25rem; font-weight: 700; line-height: 1.2 }
.test-result { gap: 0.4rem }
.remark { margin: 0; white-space: pre-line; overflow-wrap: anywhere }
.history { display: grid; gap: 0.75rem; padding: 0; list-style: none }
.history p { margin: 0 }
.history li { margin: 0; padding-inline-start: 0.75rem; border-inline-start: 4px solid var(--border); overflow-wrap: anywhere }
.page :is(th, td) { font-size: 1rem }
.page thead th, .page thead th button { color: var(--foreground); font-weight: 700 }

/* Signing in */
.signed-out { visibility: hidden }
.sign-in-again { width: 26rem; border: 0; background: none; box-shadow: none }
.sign-in-again[open] { display: grid; gap: 1rem }
.sign-in-again > .row { order: -1 }
.sign-in-again::backdrop { background: var(--background) }
fieldset[name=code] { display: contents }
