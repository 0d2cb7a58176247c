text { text-anchor: middle; }
.sign rect { fill: var(--ink); stroke: #55554f; }
.sign .name { fill: var(--paper); font-size: 15px; font-weight: bold; }
.sign .figure { fill: var(--silver); font-size: 15px; font-style: italic; }
