.upstaged { opacity: 0.3; }

text { text-anchor: middle; }
.sign rect { fill: var(--ink); stroke: #55554f; }
.sign circle, .sign .mark { fill: var(--paper); stroke: var(--ink); stroke-width: 2; }
.sign .rank { fill: var(--ink); font-size: 14px; font-weight: bold; }
.sign .name { fill: var(--paper); font-size: 15px; font-weight: bold; }
.sign .figure { fill: var(--silver); font-size: 15px; font-style: italic; }
.sign .margin { font-size: 13.5px; }
