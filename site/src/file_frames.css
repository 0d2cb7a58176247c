.file { container-type: inline-size; }
h3 { margin: 1.25rem 0 0.6rem; font-size: 1rem; font-weight: normal; letter-spacing: 0.1em; text-transform: uppercase; }
.ending { margin: -0.4rem 0 0.6rem; font-weight: bold; }

/* The columns are all of one width, however many frames there are. */
ol { display: grid; grid-template-columns: repeat(8, minmax(0, 1fr)); gap: 0.75rem 0; margin: 0; padding: 0; list-style: none; }

/* Each frame has sprocket holes above and below, as the strip of scenes does. */
li {
  --holes: repeating-linear-gradient(90deg, transparent 0 6px, #9a9a95 6px 13px);
  margin: 0;
  padding: 12px 3px 18px;
  background: var(--holes) 0 4px / 100% 4px no-repeat, var(--holes) 0 calc(100% - 4px) / 100% 4px no-repeat, #1b1b1a;
  font-size: 15px;
  line-height: 1.25;
}

h4 { margin: 0; padding: 0.3rem 0; background: var(--ink); color: var(--silver); font-size: 15px; font-weight: normal; text-align: center; }
li[aria-current="true"] { background-color: #2c2c2a; }
li[aria-current="true"] h4 { background: var(--paper); color: var(--ink); }

p { margin: 0; }
.totals, .balance, .theft, .turn { margin: 0.55rem 0.3rem 0; }
.totals { font-weight: bold; }
.balance, q { color: var(--silver); }
q { font-style: italic; }
.turn { padding-top: 0.4rem; border-top: 1px solid #55554f; }
.theft { display: flow-root; }
.food { float: right; display: grid; place-items: center; width: 28px; height: 28px; margin-left: 0.2rem; border-radius: 50%; background: var(--paper); color: var(--ink); font-size: 18px; }

@container (width < 1000px) {
  ol { grid-template-columns: repeat(4, minmax(0, 1fr)); }
}

@container (width < 560px) {
  ol { grid-template-columns: repeat(2, minmax(0, 1fr)); }
}
