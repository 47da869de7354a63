@import "stet/look";

/* The build works out the page's colors from this one. `stet doc PAGE-PARTS.look` has the other settings, and the classes. */
@palette { color: #1d5fa8; gray: cool }

/* Amber marks a blade that has yet to be made. */
:root { --wanted: light-dark(#b45309, #fbbf24) }

/* These can hold what someone has typed, which needn't have a space to wrap at. */
h1, h2, h3, p { overflow-wrap: anywhere }

/* For a badge, a button or small print that has such text, and would otherwise stay on one line. */
.may-wrap { height: auto; max-width: 100%; white-space: normal; overflow-wrap: anywhere }

.me { --gap: 0.5rem; color: inherit; text-decoration: none }
.short-form { width: 100%; max-width: 32rem }
.centered { margin-inline: auto }

/* A row's dialog would inherit these from its cell. */
td dialog { text-align: start; white-space: normal }

/* Up to this width the navigation is along the bottom. Toasts and Stet's own notices go above it. */
@media (max-width: 48rem) {
  :root { --above-nav: calc(4.5rem + env(safe-area-inset-bottom)) }
  .toasts { --toasts-inset: auto 1rem var(--above-nav) auto }
  #notices { bottom: var(--above-nav) }
}

/* A certificate is printed on white, with nothing of the app around it. */
@media print {
  :root:has(.certified), body:has(.certified) { color-scheme: light; background: #fff }
  .shell > header:has(~ main .certified), .toasts, #notices { display: none }
}

.lobby { padding-block: 12vh 2rem }
.sign-in { width: 100%; max-width: 24rem; margin-inline: auto }
.signed-out { visibility: hidden }
.sign-in-again { width: 26rem; border: 0; background: none; box-shadow: none }
.sign-in-again[open] { display: grid; gap: 1rem }
.sign-in-again > .row { order: -1 }
.sign-in-again::backdrop { background: var(--background) }
fieldset[name=code] { display: contents }

.serial { font-family: ui-monospace, monospace; font-size: 0.93em; white-space: nowrap }

/* The fields line up at the top, so that a message under one doesn't move the others. */
@media (min-width: 56rem) {
  .entry { display: grid; grid-template-columns: 1fr 1fr 1fr auto; align-items: start; max-width: none }
  .entry > .row { margin-top: 1.65rem }
}

.pasted { min-height: 10rem; font-family: ui-monospace, monospace }
.note { white-space: break-spaces }
.sets { display: grid; gap: 0.75rem; padding: 0; list-style: none }
.set { display: grid; gap: 0.75rem; margin: 0; padding: 1rem 1.25rem; break-inside: avoid }

/* The card's gap spaces what's in it. A dialog that's drawn there needs its margins to be centered. */
.set > :where(:not(dialog)) { margin: 0 }

.set :is(h2, h3) { font-size: 1rem }
.set .stage { text-transform: capitalize }
.set hgroup { flex: 1 1 10rem; gap: 0; overflow-wrap: anywhere }
.set h3 a { color: inherit; text-decoration: none }
.set h3 a:hover { text-decoration: underline }
.place { display: grid; place-items: center; min-width: 2rem; height: 2rem; border-radius: 1rem; background: var(--muted); font-weight: 600 }

.order-heading { justify-content: space-between; margin-top: 0.5rem }
.order-heading p { margin: 0 }
.reserved-order > * { margin-block: 0 0.75rem }

/* The list scrolls by itself, so that the buttons and any refusal stay in view. */
dialog.set-list { width: 52rem }
.set-list form { max-width: none }
.set-list footer small { align-self: center; margin-inline-end: auto }
.ticked-sets { max-height: 45dvh; margin: 0; padding: 0; overflow-y: auto; list-style: none; border-top: 1px solid var(--border) }
.ticked-sets > li { display: grid; gap: 0.25rem; margin: 0; padding: 0.625rem 0.25rem }
.ticked-sets > li + li { border-top: 1px solid var(--border) }

.models { display: grid; grid-template-columns: repeat(auto-fill, minmax(min(20rem, 100%), 1fr)); gap: 1rem; margin-top: 2rem }
.model { display: flex; flex-direction: column; gap: 0.75rem }
.model .row { --gap: 0.375rem }
.model > * { margin: 0 }
.model > .button { margin-top: auto }
