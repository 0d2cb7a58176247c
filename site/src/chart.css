.caption { padding: 0.6rem 1rem; border-top: 3px double #55554f; text-align: center; }
.caption p { margin: 0; max-width: none; }

.remark { font-size: clamp(1.2rem, 2vw, 1.7rem); font-style: italic; line-height: 1.25; }
.news { color: var(--silver); }
.withheld { visibility: hidden; }

.screen { position: relative; z-index: 1; container-type: inline-size; }

.chart {
  display: block;
  width: 100%;
  border-radius: 14px 14px 0 0;
  background: radial-gradient(ellipse 70% 95% at 50% 55%, #dadad6, #c6c6c2 55%, #858582) top / 100% 90% no-repeat;
  user-select: none;
}

/* The caption keeps room for its longest lines, so that the chart doesn't jump between scenes. */
@media (width <= 940px) {
  .caption { display: grid; align-content: center; min-height: 6rem; }
}

@media (width <= 740px) {
  .caption { min-height: 6.8rem; padding-inline: 0; }
  .news { font-size: 15px; line-height: 1.25; }
}

@media (width <= 440px) {
  .caption { min-height: 8rem; }
}
