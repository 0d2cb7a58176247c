.chalk rect { fill: rgb(255 255 255 / 0.2); stroke: #4a4a47; stroke-width: 1.2; stroke-dasharray: 4 4; }
.plumb { fill: white; stroke: var(--ink); stroke-width: 1.3; stroke-linejoin: round; }
