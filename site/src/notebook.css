header { display: flex; flex-wrap: wrap; align-items: center; justify-content: space-between; gap: 0.75rem; margin-bottom: 1rem; }
footer { margin-top: 0.75rem; }
p { margin: 0; color: var(--silver); font-style: italic; }
.name { display: flex; align-items: center; gap: 0.6rem; font-weight: bold; }
