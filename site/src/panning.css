.scroller { overflow-x: auto; }
.picture { position: relative; min-width: 940px; isolation: isolate; }
