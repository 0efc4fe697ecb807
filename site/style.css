@import "stet/look";

/* The colors are a school calculator's: a dark blue case, a yellow cover and a gray-green screen. */
@palette { color: #27489b }

:root {
  --cover: #ffd23f;
  --on-cover: #2b2200;
  --radius: 10px;
}

.small-form { max-width: 26rem }
.tiles { display: grid; grid-template-columns: repeat(auto-fill, minmax(min(18rem, 100%), 1fr)); gap: 1rem; padding: 0; list-style: none }
.tile { height: 100%; color: inherit; text-decoration: none }
.tile:hover { border-color: var(--primary) }
dialog.roomy { width: 38rem }
dialog textarea { min-height: 7rem; max-height: 12rem }
.preview { max-height: 12rem; overflow-y: auto }

.tag {
  display: inline-block;
  padding: 0 0.45em;
  border-radius: 5px;
  background: var(--cover);
  color: var(--on-cover);
  font-weight: 700;
  font-variant-numeric: tabular-nums;
  text-decoration: none;
  white-space: nowrap;
}

.huge { font-size: 2.75rem; line-height: 1.3 }
.huge .tag { border-radius: 12px }

.student-home { width: 100%; max-width: 52rem; margin-inline: auto }
.outcome { --tone: var(--warning); display: grid; gap: 0.5rem; padding: 1.5rem; border-radius: var(--radius); background: color-mix(in oklab, var(--tone) 12%, transparent) }
.outcome.fine { --tone: var(--success) }
.outcome svg { width: 2.5rem; height: 2.5rem; color: var(--tone) }

.sign-in { width: 100%; max-width: 24rem; margin-inline: auto }
.signed-out { visibility: hidden }
.sign-in-again { width: 26rem; border: 0; background: none; box-shadow: none }
.sign-in-again[open] { display: grid; gap: 1rem }
.sign-in-again > .row { order: -1 }
.sign-in-again::backdrop { background: var(--background) }
fieldset[name=code] { display: contents }
