@import "stet/look";

/* The colors are a school calculator's: a dark blue case, a yellow cover and a gray-green screen. */
@palette { color: #27489b }

:root {
  --case: #1c2a4d;
  --cover: #ffd23f;
  --on-cover: #2b2200;
  --radius: 10px;
}

/* As a teacher's bar narrows, the account's name goes and then the links' icons, until the look
   moves the links to the bottom of the window. */
nav + * .account-name { max-width: 9rem; overflow: hidden; text-overflow: ellipsis; white-space: nowrap }
@media (width < 70rem) { nav + * .account-name { display: none } }
@media (48rem < width < 60rem) { .shell > header nav svg { display: none } }

.small-form { max-width: 26rem }
.tiles { display: grid; grid-template-columns: repeat(auto-fill, minmax(min(18rem, 100%), 1fr)); gap: 1rem; padding: 0; list-style: none }
.tile { height: 100%; color: inherit; text-decoration: none }
.tile:hover { border-color: var(--primary) }
dialog.roomy { width: 38rem }
dialog textarea { min-height: 7rem; max-height: 12rem }
.lend { position: relative; z-index: 1; display: inline-flex; flex-flow: row wrap; align-items: center; justify-content: end; gap: 0.25rem; max-width: 12rem; white-space: normal }
.lend input { width: 5rem }
.preview { max-height: 12rem; overflow-y: auto }
.named { white-space: normal; overflow-wrap: anywhere }
@media screen { .missing { max-height: 75dvh } }
.doubts > li { align-items: baseline }
.doubts ul { flex: 1; margin: 0; padding: 0; list-style: none }
.outcomes { margin: 0; padding: 0; list-style: none }
@media screen { .doubts, .outcomes { max-height: 45dvh; overflow-y: auto } }

.tag {
  display: inline-block;
  padding: 0 0.45em;
  border-radius: 5px;
  background: var(--cover);
  color: var(--on-cover);
  font-weight: 700;
  font-variant-numeric: tabular-nums;
  text-decoration: none;
  white-space: nowrap;
}

.huge { font-size: 2.75rem; line-height: 1.3 }
.huge .tag { border-radius: 12px }

.display {
  height: 4.25rem;
  border: 0;
  background: #cfdcc0;
  color: #1b2616;
  box-shadow: inset 0 3px 6px #0004;
  font: 700 2.5rem ui-monospace, monospace;
  text-align: end;
}

.display::placeholder { color: #6f7d63 }
.lookup { max-width: 20rem; height: 5.5rem; border: 10px solid var(--case); border-radius: 1.25rem }

.centered { width: 100%; max-width: 52rem; margin-inline: auto }
.outcome { --tone: var(--warning); display: grid; gap: 0.5rem; padding: 1.5rem; border-radius: var(--radius); background: var(--warning-soft) }
.outcome.fine { --tone: var(--success); background: var(--success-soft) }
.outcome > * { margin: 0 }
.outcome svg { width: 2.5rem; height: 2.5rem; color: var(--tone) }

.is-has_own { --status-color: var(--success-mark) }
.is-mixed_up { --status-color: var(--chart-1) }
.is-conflict { --status-color: var(--destructive) }
.is-empty_handed { --status-color: var(--warning-mark) }
.is-waiting, .is-no_loan { --status-color: color-mix(in oklab, var(--input) 45%, transparent) }
.student-status { white-space: nowrap }
.student-status::before { content: ""; display: inline-block; width: 0.6em; height: 0.6em; margin-inline-end: 0.5em; border-radius: 50%; background: var(--status-color) }

.accept-all { justify-self: start; align-self: start }
.mixup { display: flex; flex-wrap: wrap; align-items: center; justify-content: center; gap: 1rem 2.5rem; break-inside: avoid }
.mixup > .stack { flex: 2 1 22rem; min-width: 0 }
.tiles.large { grid-template-columns: repeat(auto-fill, minmax(min(27rem, 100%), 1fr)); align-items: start }
.chain > p, .conflict > p { margin: 0 }
.tiles > * { break-inside: avoid }
.ask { display: grid; grid-template-columns: auto 1fr auto; align-items: start; gap: 0.75rem; padding: 0.875rem; border-radius: var(--radius); background: var(--warning-soft) }
.ask > svg { margin-top: 0.2rem; color: var(--warning) }
.ask small { display: block; margin-bottom: 0.25rem; color: var(--muted-foreground) }
.conflict { border-color: color-mix(in oklab, var(--destructive) 50%, transparent) }
@media print { button:not(th button), .class-filter { display: none } }
@media screen { .print-only { display: none } }

.class-filter { width: auto; max-width: min(15rem, 38vw) }
@media (max-width: 40rem) { [role=tablist] { gap: 0.75rem } }
.steps .button { justify-self: start; align-self: start }
.steps { counter-reset: step }
.steps > li::before { counter-increment: step; content: counter(step); display: grid; place-items: center; width: 2.25rem; height: 2.25rem; border-radius: 8px; background: var(--cover); color: var(--on-cover); font-size: 1.125rem; font-weight: 700 }

.sign-in { width: 100%; max-width: 24rem; margin-inline: auto }
.signed-out { visibility: hidden }
.sign-in-again { width: 26rem; border: 0; background: none; box-shadow: none }
.sign-in-again[open] { display: grid; gap: 1rem }
.sign-in-again > .row { order: -1 }
.sign-in-again::backdrop { background: var(--background) }
fieldset[name=code] { display: contents }
