.bar { display: flex; gap: 2px; height: 0.75rem; overflow: hidden; border-radius: 1rem }
.bar > div { min-width: 4px; background: var(--status-color); transition: flex-grow 0.4s }
dl { display: flex; flex-wrap: wrap; gap: 0.25rem 2rem }
dl > div { display: flex; align-items: baseline; gap: 0.5rem }
dd { margin: 0; font-size: 1.125rem; font-weight: 700 }
.summary { justify-content: space-between }
