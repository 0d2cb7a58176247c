.opening {
  position: absolute;
  top: 4%;
  left: 50%;
  width: max-content;
  max-width: 94%;
  translate: -50% 0;
  padding: 0.8em min(3em, 3cqw);
  border-radius: 12px;
  outline: 3px double var(--silver);
  outline-offset: -8px;
  background: var(--ink);
  font-size: max(12.5px, 1.25cqw);
  line-height: 1.35;
  text-align: center;
  pointer-events: none;
}

.opening h2 { font-size: min(2.3em, 5.5cqw); }
.opening .tagline { margin-bottom: 0.3em; color: var(--paper); font-size: 1.25em; font-style: italic; }
p { margin: 0; color: var(--silver); }
b { color: var(--paper); }

.guide { display: grid; grid-template-columns: repeat(auto-fit, minmax(min(21rem, 100%), 1fr)); gap: 1.5rem 2rem; }
article { display: flex; align-items: start; gap: 1rem; }
article h2 { margin-bottom: 0.4rem; font-size: 1rem; letter-spacing: 0.1em; }
svg { flex: none; width: 7rem; border-radius: 8px; background: #cacac6; }
