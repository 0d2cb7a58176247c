p { margin: 0; color: var(--silver); font-style: italic; }
