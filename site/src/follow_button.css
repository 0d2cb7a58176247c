button { flex: none; }
button[aria-pressed="true"] { background: var(--paper); color: var(--ink); }
