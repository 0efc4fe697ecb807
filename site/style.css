@import "stet/look";

/* The colors are a school calculator's: a dark blue case, a yellow cover and a gray-green screen. */
@palette { color: #27489b }

:root {
  --cover: #ffd23f;
  --on-cover: #2b2200;
  --radius: 10px;
}

.small-form { max-width: 26rem }
.tiles { display: grid; grid-template-columns: repeat(auto-fill, minmax(min(18rem, 100%), 1fr)); gap: 1rem; padding: 0; list-style: none }

.sign-in { width: 100%; max-width: 24rem; margin-inline: auto }
.signed-out { visibility: hidden }
.sign-in-again { width: 26rem; border: 0; background: none; box-shadow: none }
.sign-in-again[open] { display: grid; gap: 1rem }
.sign-in-again > .row { order: -1 }
.sign-in-again::backdrop { background: var(--background) }
fieldset[name=code] { display: contents }
