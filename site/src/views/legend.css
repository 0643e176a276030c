.legend { display: flex; flex-wrap: wrap; justify-content: center; gap: 0.1rem }

button { padding: 0.2rem 0.3rem; border-radius: 1rem; font-size: 0.78rem }

button:hover { background: var(--rule) }

button[aria-pressed="true"] { background: var(--foreground); color: var(--paper) }
