.ring { position: relative; flex: none; width: 15rem; aspect-ratio: 1; margin-inline: 2rem }
.crowded { width: min(19rem, 100%); margin-inline: 0 }
svg { width: 100%; height: 100% }
path { fill: none; stroke: var(--chart-1); stroke-width: 1; stroke-linecap: round; stroke-linejoin: round }
.spot { position: absolute; display: flex; translate: -50% -50%; font-size: 0.8rem }
.spot :global(.avatar) { width: 2.5rem; height: 2.5rem; font-size: 0.9rem }
