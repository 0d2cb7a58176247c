.projector { display: flex; flex-wrap: wrap; align-items: center; gap: 0.6rem 1.25rem; margin-top: 0.6rem; }
.transport { display: flex; flex: 1 1 auto; gap: 0.4rem; }
.transport button { flex: 1 1 auto; min-height: 44px; }
.play { min-width: 6.5rem; font-weight: bold; }

/* The scenes are frames on a strip of film, between two rows of sprocket holes. */
.strip {
  --holes: repeating-linear-gradient(90deg, transparent 0 6px, #9a9a95 6px 13px);
  display: flex;
  flex: 99 1 46rem;
  gap: 4px;
  min-width: 0;
  padding: 12px 4px;
  overflow-x: auto;
  border: 0;
  background: var(--holes) 0 4px / 100% 4px no-repeat, var(--holes) 0 calc(100% - 4px) / 100% 4px no-repeat, #2c2c2a;
}

.strip :global([role="tab"]) {
  flex: 1 0 auto;
  margin: 0;
  padding: 0.3rem 0.6rem;
  border: 0;
  background: var(--ink);
  color: var(--silver);
}

.strip :global([role="tab"]:hover) { background: #44443f; color: var(--paper); }
.strip :global([role="tab"][aria-selected="true"]) { background: var(--paper); color: var(--ink); }
.strip :global([role="tab"]:focus-visible) { outline-offset: 2px; }

.confiscate { position: absolute; top: 0.6rem; right: 0.6rem; }

.sorter { display: flex; flex-wrap: wrap; align-items: center; gap: 0.15rem; }
.sorter span { margin-right: 0.5rem; color: var(--silver); font-style: italic; }
.sorter button[aria-pressed="true"] { background: var(--paper); color: var(--ink); }
