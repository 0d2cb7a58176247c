.title-card {
  position: absolute;
  z-index: 2;
  top: 50%;
  left: var(--left);
  width: var(--width);
  translate: 0 -50%;
  padding: 1.1em 1.2em 1em;
  border: 4px double var(--silver);
  border-radius: 14px;
  outline: 1px solid #55554f;
  outline-offset: -10px;
  background: var(--ink);
  font-size: clamp(1.2cqw, 14px, 1.38cqw);
  line-height: 1.25;
  text-align: center;
}

/* Until a chef is held, the pointer goes through the card to the chefs behind it. */
.title-card:not(.held) { pointer-events: none; }

h2 { font-size: 1.4em; }
h2::before, h2::after { content: "◆" / ""; margin: 0 1em; font-size: 0.45em; vertical-align: 0.4em; }
p { margin: 0; }
.close { position: absolute; top: 0.6em; right: 0.6em; }
.billing, .figures, .hint { color: var(--silver); }
.hint { margin-top: 0.4em; font-size: 0.9em; font-style: italic; }

ul { margin: 0.6em 0; padding: 0.3em 0; border-block: 1px solid #55554f; list-style: none; }
li { display: grid; grid-template-columns: 1.2em 1fr auto auto auto; align-items: center; column-gap: 2px; margin: 0; padding: 0.3em 0; text-align: left; }
li::before { content: ""; grid-row: 1 / 3; align-self: stretch; width: 0.8em; border: 1px solid var(--silver); border-radius: 3px; background: var(--fur); }
li :global(button) { width: 1.8em; min-width: 0; height: 1.8em; min-height: 0; padding: 0; font-size: 0.95em; touch-action: manipulation; }
li :global(svg) { width: 1.1em; height: 1.1em; }
li button.give { width: 3.6em; }
b { margin-right: 0.3em; color: var(--paper); }
.excuse { grid-area: 2 / 2 / 3 / -1; font-size: 1.1em; font-style: italic; }

/* Where the chart has to scroll, the card hangs below it. One that's held makes room for itself. */
@container (width < 940px) {
  .title-card { top: 100%; left: 50%; width: min(100%, 34rem); translate: -50% 0; padding-inline: 1.1em; font-size: 14px; }
  .title-card.held { position: relative; top: 0; }
  h2 { font-size: 1.2em; }
}
