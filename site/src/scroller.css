.scroller { overflow-x: auto; }

/* title_card.css has this width too, since the card hangs below a chart that scrolls. */
.picture { position: relative; min-width: 940px; isolation: isolate; }
