.projector { display: flex; flex-wrap: wrap; align-items: center; gap: 0.6rem 1.25rem; margin-top: 0.6rem; }
.transport { display: flex; flex: 1 1 auto; gap: 0.4rem; }
.transport button { flex: 1 1 auto; min-height: 44px; }
.play { min-width: 6.5rem; font-weight: bold; }

/* The scenes are frames on a strip of film, between two rows of sprocket holes. */
.strip {
  --holes: repeating-linear-gradient(90deg, transparent 0 6px, #9a9a95 6px 13px);
  display: flex;
  flex: 99 1 40rem;
  gap: 4px;
  min-width: 0;
  padding: 12px 4px;
  overflow-x: auto;
  border: 0;
  background: var(--holes) 0 4px / 100% 4px no-repeat, var(--holes) 0 calc(100% - 4px) / 100% 4px no-repeat, #2c2c2a;
}

.strip :global([role="tab"]) {
  flex: 1 0 auto;
  margin: 0;
  padding: 0.3rem 0.25rem;
  border: 0;
  background: var(--ink);
  font-size: 16px;
  color: var(--silver);
}

.strip :global([role="tab"]:hover) { background: #44443f; color: var(--paper); }
.strip :global([role="tab"][aria-selected="true"]) { background: var(--paper); color: var(--ink); }
.strip :global([role="tab"]:focus-visible) { outline-offset: 2px; }

.confiscate { position: absolute; z-index: 3; top: 0.5rem; left: 0.5rem; }

.sorter { display: flex; flex-wrap: wrap; align-items: center; gap: 0.15rem; }
.sorter span { margin-right: 0.5rem; color: var(--silver); font-style: italic; }
.sorter button[aria-pressed="true"] { background: var(--paper); color: var(--ink); }

@media (width <= 800px) {
  .strip { display: grid; grid-template-columns: repeat(4, auto); }
}

@media (width <= 600px) {
  .sorter span { display: none; }
  .sorter button, .strip :global([role="tab"]) { padding-inline: 0.45rem; font-size: 14px; }
}
