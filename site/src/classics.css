/* On a phone the row scrolls sideways. The padding leaves room for a focus ring. */
.classics { grid-column: 1 / -1; display: flex; gap: 0.5rem; margin: -0.25rem; padding: 0.25rem; overflow-x: auto; }
button { flex: none; padding-inline: 0.85rem; border: 1px solid #ffffff2b; border-radius: 1rem; background: #ffffff0d; }
button:hover { background: #ffffff1f; }
button[aria-pressed="true"] { border-color: var(--amber); color: var(--amber); }
