@import "stet/look";

@palette { color: #c4c4be; gray: neutral; buttons: ink }

:root {
  --ink: #0c0c0b;
  --silver: #bdbdb7;
  --paper: #f4f4ef;
  --radius: 2px;
  --font-size: 17px;
  --font-sans: "Times New Roman", "Liberation Serif", Times, serif;
  --font-heading: var(--font-sans);
}

body { background: var(--ink); color: var(--paper); }

/* Each part of a chef has its own shade of fur, wherever it appears. */
.feet { --fur: #383836; }
.knees { --fur: #5e5e5b; }
.belly { --fur: #858581; }
.head { --fur: #adada8; }

.ink { fill: var(--ink); }
.paper { fill: var(--paper); }

.theater { max-width: 1720px; margin: 0 auto; padding: 0.75rem 1.25rem 3rem; }

.chart {
  display: block;
  width: 100%;
  background: radial-gradient(ellipse 70% 95% at 50% 50%, #e2e2dd, #cdcdc8 55%, #8d8d89);
}
