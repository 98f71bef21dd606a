@import "stet/look";

/* Buttons are in ink, so that the only strong color on a screen is an outage's. */
@palette { color: #c2410c; gray: warm; buttons: ink }

:root {
  --radius: 0.5rem;
  --outage: light-dark(#c2410c, #fb923c);
  --uncounted: light-dark(#c4beb9, #5f5954);
}

/* The frame */
.logo {
  display: inline-grid; flex: none; place-items: center; width: 1.75em; height: 1.75em; border-radius: 0.45em;
  background: #c2410c; color: white;
}
.brand { white-space: nowrap }
@media (max-width: 60rem) { .own-name { display: none } }
main > header > hgroup { flex: 1 1 20rem }
.with-aside { display: grid; grid-template-columns: minmax(0, 1fr); gap: 2rem; align-items: start; padding-top: 1rem }
@media (min-width: 64rem) { .with-aside { grid-template-columns: minmax(0, 1fr) 19rem } }
.sections { display: grid; grid-template-columns: minmax(0, 1fr); gap: 2rem }
.sections > section { display: grid; grid-template-columns: minmax(0, 1fr); gap: 0.5rem }
.sections > section > :not(dialog) { margin-block: 0 }
hgroup > div { margin-top: 0.625rem }
.spread { justify-content: space-between }
h1, h2, main > header, .byline { overflow-wrap: anywhere }

/* Forms */
.form-page { max-width: 42rem }
.pair { display: grid; grid-template-columns: repeat(auto-fit, minmax(12rem, 1fr)); gap: 1rem }
.picker { display: grid; gap: 0.375rem }
.choice { display: grid }
.wide-dialog { width: 44rem }
textarea.tall { min-height: 8rem }

/* Signing in */
.welcome {
  display: grid; grid-template-columns: repeat(auto-fit, minmax(min(20rem, 100%), 1fr));
  gap: 2rem 4rem; place-content: center; align-items: center;
  max-width: 56rem; min-height: 90dvh; margin-inline: auto; padding: 1.5rem;
}
.welcome h1, .welcome .logo { font-size: 2.25rem }
.welcome h1 + p { font-size: 1.125rem }
.signed-out { visibility: hidden }
.sign-in-again { width: 26rem; border: 0; background: none; box-shadow: none }
.sign-in-again[open] { display: grid; gap: 1rem }
.sign-in-again > .row { order: -1 }
.sign-in-again::backdrop { background: var(--background) }

/* Fixes, incidents and causes, wherever they're listed */
.title { font-weight: 600; color: inherit; text-decoration: none; overflow-wrap: anywhere }
.title:hover, .cause:hover { text-decoration: underline }
.cause { position: relative; max-width: 100%; text-decoration: none; white-space: normal }
.byline {
  display: flex; flex-wrap: wrap; gap: 0.25rem 0.5rem; align-items: center; margin-block: 0.25rem;
  font-size: 0.8125rem; color: var(--muted-foreground);
}
.outage { font-weight: 600; color: var(--outage) }
.tags { display: flex; flex-wrap: wrap; gap: 0.25rem }
.reference { color: var(--muted-foreground); white-space: nowrap }
.struck { text-decoration: line-through; color: var(--muted-foreground) }
.outcome { display: grid; flex: none; justify-items: end }
.story { max-width: 70ch; white-space: pre-wrap; overflow-wrap: anywhere }
.alarming {
  border-color: color-mix(in oklab, var(--outage) 40%, var(--background));
  background: color-mix(in oklab, var(--outage) 5%, var(--background));
}
.alarming h2 { color: var(--outage) }
.card > .list > li:last-child { padding-bottom: 0 }
