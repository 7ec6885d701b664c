@import "stet/look";

/* The purple is potassium permanganate's. The build works out the other colors from it. */
@palette { color: #7a2f9e; gray: warm }

:root {
  --font-heading: Charter, "Bitstream Charter", "Sitka Text", Cambria, Georgia, serif;
  --font-working: ui-monospace, "Cascadia Mono", Menlo, "DejaVu Sans Mono", monospace;
  --font-size: 15px;
  --radius: 8px;
}

/* What people type may be one long word. A table scrolls by itself, and would otherwise split short ones. */
main { overflow-wrap: anywhere }
main table { overflow-wrap: normal }
main .badge { max-width: 100%; white-space: normal }

/* The frame */
.brand { font-family: var(--font-heading) }
.shell section { border-top: 0; padding-top: 0 }
.shell section > h2 { font: 700 1.35rem var(--font-heading) }
.shell form > footer { margin-top: 0; border-top: 0; padding-top: 0 }
.account-link { display: flex; align-items: center; gap: .5rem; color: inherit; text-decoration: none }
.account-link > .wide-only { max-width: 12rem; overflow: hidden; text-overflow: ellipsis; white-space: nowrap }
.short-form { max-width: 28rem }
.refusal { display: grid; justify-items: center; gap: 1.25rem; padding: 18vh 1rem 1rem; text-align: center }
.refusal > svg { width: 3rem; height: 3rem; color: var(--primary-text) }
.refusal h1 { font-size: 1.5rem }

/* Signing in */
.welcome {
  display: grid; grid-template-columns: repeat(auto-fit, minmax(min(20rem, 100%), 1fr));
  place-content: center; align-items: center; gap: 3rem;
  max-width: 62rem; min-height: 100dvh; margin-inline: auto; padding: 1.5rem;
}
.welcome h1 { font-size: clamp(2.2rem, 6vw, 3.4rem); line-height: 1.05 }
.welcome .brand { display: flex; align-items: center; gap: .5rem; color: var(--primary-text) }
.welcome h1 + .muted { font-size: 1.1rem }
.example-threads { display: grid; gap: .5rem; margin: 0; padding: 0; list-style: none }
.example-threads li {
  display: flex; align-items: baseline; width: 100%; padding: .5rem .9rem; border-radius: var(--radius);
  background: color-mix(in oklab, var(--primary) 11%, transparent);
}
.example-threads li:nth-child(2) { width: max(85%, 21rem) }
.example-threads li:nth-child(3) { width: max(70%, 19rem) }
.example-threads b { flex: 0 0 5.5rem; font: 700 1.15rem var(--font-heading) }
.sign-in { width: 100%; max-width: 24rem; margin-inline: auto }
.signed-out { visibility: hidden }
.sign-in-again { width: 26rem; border: 0; background: none; box-shadow: none }
.sign-in-again[open] { display: grid; gap: 1rem }
.sign-in-again > .row { order: -1 }
.sign-in-again::backdrop { background: var(--background) }
fieldset[name=code] { display: contents }

/* Problems */
.problem-cards {
  display: grid; grid-template-columns: repeat(auto-fill, minmax(min(19rem, 100%), 1fr)); gap: 1rem;
  margin: 0; padding: 0; list-style: none;
}
.problem-card { position: relative; display: flex; flex-direction: column; gap: .5rem }
.problem-card:hover { border-color: var(--primary) }
.problem-card h3 { margin: 0; font-size: 1.1rem }
.problem-card h3 a { color: inherit; text-decoration: none }
.problem-card h3 a::after { content: ""; position: absolute; inset: 0 }
.excerpt { display: -webkit-box; -webkit-box-orient: vertical; -webkit-line-clamp: 2; overflow: hidden }
.crumbs a { color: inherit }
.statement { font: 1.15rem/1.55 var(--font-heading); white-space: pre-wrap }
.facts { --gap: .5rem }
.problem-form { max-width: 48rem }
.problem-form footer .danger { margin-inline-end: auto }
.field-row { display: grid; grid-template-columns: repeat(auto-fit, minmax(9rem, 1fr)); gap: 1rem }
.news { padding-bottom: .5rem; border-color: var(--primary) }
.chips { --gap: .4rem; margin-top: auto }
.chip-link { position: relative; font-size: .9rem; text-decoration: none }
.chip-link:hover { text-decoration: underline }

/* Entering a result */
.halves { display: grid; grid-template-columns: repeat(auto-fit, minmax(min(22rem, 100%), 1fr)); gap: 2rem; align-items: start }
.halves > .card { gap: .9rem }
.result-input, .result-input input { font: 1.4rem var(--font-heading) }
.result-input { min-height: 3rem; padding-inline-end: .9rem }
.reading { margin-top: -.5rem }
footer > .muted { margin-inline-end: auto; align-self: center }
.quantity { font: 700 1.15rem var(--font-heading); color: inherit; text-decoration: none }
.thread-row { position: relative; flex-wrap: wrap }
.thread-row > div { flex: 1 1 13rem }
.thread-row a::after { content: ""; position: absolute; inset: 0 }
.thread-row a:hover { color: var(--primary-text) }

/* A thread */
.shell .thread-header { display: grid; justify-content: start; gap: .35rem }
.thread-header h1 { font-size: clamp(2rem, 7vw, 3.2rem); line-height: 1.1 }
.company { --gap: .6rem; font-size: 1.05rem }
.faces { display: flex; padding-inline-start: .25rem }
.faces > * { margin-inline-start: -.25rem; box-shadow: 0 0 0 2px var(--background) }
.with-aside { display: grid; grid-template-columns: minmax(0, 1fr) 19rem; gap: 2rem; align-items: start }
@media (max-width: 56rem) { .with-aside { grid-template-columns: minmax(0, 1fr) } }
.with-aside aside h2 { font-size: 1.05rem }
.with-aside aside .card { --gap: .6rem }
.with-aside aside .statement { font-size: 1rem }
.byline { display: flex; align-items: center; gap: .6rem }
.byline > div { display: grid; flex: 1; min-width: 0 }
.working-cards {
  display: grid; grid-template-columns: repeat(auto-fill, minmax(min(19rem, 100%), 1fr)); gap: 1rem;
  margin: 0; padding: 0; list-style: none;
}
.working-card { --gap: .75rem; align-content: start }
.working-card.mine { border-color: var(--primary) }

/* A student's own working stays in view, beside each classmate's in turn. If it's taller than the window, it scrolls by itself. */
.side-by-side { display: grid; gap: 1rem; align-items: start }
@media (min-width: 48rem) {
  .side-by-side.has-own { grid-template-columns: minmax(0, 1fr) minmax(0, 1fr) }
  .side-by-side .mine { position: sticky; top: 4.5rem; max-height: calc(100dvh - 5.5rem); overflow-y: auto }
}
.working-card > button { width: fit-content }
.working { font: .8rem/1.25rem var(--font-working); white-space: pre-wrap }

/* Working is shown on the squared paper of a lab notebook. */
.paper {
  --line: color-mix(in oklab, var(--primary) 9%, transparent);
  padding: .625rem; border-radius: 4px; box-shadow: inset 0 0 0 1px var(--line);
  background: linear-gradient(var(--line) 1px, transparent 0) 0 .625rem / 1.25rem 1.25rem,
    linear-gradient(90deg, var(--line) 1px, transparent 0) .625rem 0 / 1.25rem 1.25rem;
}

/* A note on a number's sign or power of ten. It moves below the number where there's no room. */
.noted { display: flex; flex-wrap: wrap; align-items: baseline; gap: 0 .6rem }
.note { font-size: .9rem; font-style: italic; font-weight: 400; color: var(--warning); white-space: normal }
.thread-header .note { font-size: 1.15rem }
.chip-link:has(.note) { flex-wrap: wrap; row-gap: 0 }
.chip-link .note { margin-inline-start: .35rem; font-size: .8rem }

/* Pointers */
.pointers .list:empty { display: none }
.pointers .quantity svg { width: .9rem; height: .9rem; margin-inline-start: .4rem; color: var(--muted-foreground) }
.pointers a.quantity { color: var(--primary-text); text-decoration: underline }

/* Replies */
.replies { display: grid; gap: 1.25rem; margin: 0; padding: 0; list-style: none }
.replies:empty { display: none }
.reply { display: grid; grid-template-columns: auto minmax(0, 1fr); gap: 0 .75rem }
.reply > :first-child { grid-row: span 2 }
.reply-heading { display: flex; flex-wrap: wrap; align-items: center; gap: 0 .5rem; min-height: 1.9rem }
.reply-buttons { display: flex; margin-inline-start: auto }
.reply-buttons button { color: var(--muted-foreground) }
.words { white-space: pre-wrap }

/* The pinned explanation is a yellow note. */
.pin {
  padding: 1rem 1.25rem; border-radius: var(--radius);
  border: 1px solid color-mix(in oklab, var(--warning-mark) 40%, transparent); background: var(--warning-soft);
}
.pin.stack { --gap: .5rem }
.pin.missing { border-style: dashed; background: none }
.pin .words { font-size: 1rem }
.pin h2 { font: 700 1.3rem var(--font-heading) }
.pin-label { display: flex; align-items: center; gap: .35rem; font-weight: 600; color: var(--warning) }
.slip { overflow-wrap: anywhere }
.slip svg { display: inline; margin-inline-end: .35rem; vertical-align: -.15em; color: var(--warning) }

/* The staff's tables */
.shell .stats { margin-bottom: 1rem }
.assignment { display: block }
.crowd { display: inline-flex; align-items: center; gap: .5rem }
.crowd b { min-width: 1.6em }
.crowd-track { display: flex; width: clamp(4rem, 9vw, 8rem); height: .7rem }
.crowd-bar { min-width: 3px; border-radius: 3px; background: var(--chart-1) }
.crowd-bar.explained { background: var(--warning-mark) }
.crowd-bar.right { background: var(--success-mark) }
.crowds .unread { display: inline; margin-inline-end: .5rem; font-weight: 600; color: var(--primary-text) }
.shell .pins-heading { margin-top: 2rem }
.pins-heading + .pin { max-width: 48rem }
.pin-buttons { display: flex; justify-content: end; gap: .25rem }

/* People */
.joining > p { flex: 1 1 18rem; max-width: none }
