@import "stet/look";

@palette { color: #c4c4be; gray: neutral; buttons: ink }

:root {
  --ink: #0c0c0b;
  --silver: #bdbdb7;
  --paper: #f4f4ef;
  --radius: 2px;
  --font-size: 17px;
  --font-sans: "Times New Roman", "Liberation Serif", Times, serif;
  --font-heading: var(--font-sans);
}

:root, body, .theater { background: var(--ink); color: var(--paper); }

/* Each part of a chef has its own shade of fur, wherever it appears. */
.feet { --fur: #383836; }
.knees { --fur: #5e5e5b; }
.belly { --fur: #858581; }
.head { --fur: #adada8; }

.ink { fill: var(--ink); }
.paper { fill: var(--paper); }

/* The width follows the window's height, so that the projector's buttons stay in view. */
.theater { max-width: clamp(1080px, (100dvh - 205px) * 2.58, 1900px); margin: 0 auto; padding: 0 1.25rem 3rem; }
.theater [role="tabpanel"] { margin: 0; padding: 0; }

.marquee { display: flex; flex-wrap: wrap; align-items: center; justify-content: space-between; gap: 0.4rem 2rem; padding: 0.6rem 0; }
h1, h2 { margin: 0; font-size: 1.5rem; font-weight: normal; letter-spacing: 0.16em; text-transform: uppercase; }

.theater > section { margin-top: 1.5rem; padding-top: 1.5rem; border-top: 3px double #55554f; }
.small-print { display: flex; align-items: center; justify-content: space-between; gap: 1rem; margin-top: 0.6rem; color: var(--silver); }
.small-print dl { margin: 0; font-size: 0.9rem; }

@media (width > 760px) {
  .small-print dl, .small-print dl > div { display: flex; align-items: center; gap: 0.5rem; padding: 0; border: 0; }
  .small-print dd { margin: 0 1rem 0 0; }
}

@media (width <= 600px) {
  .theater { padding-inline: 0.6rem; }
  .marquee { justify-content: center; }
  h1, h2 { font-size: 1.15rem; }
}
