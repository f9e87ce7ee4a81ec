.road-map { margin: 0; overflow: hidden; border: 1px solid var(--border); border-radius: var(--radius) }
.road-map svg[width] { display: block; width: 100%; height: auto }
text { font-size: 13px; text-anchor: middle; fill: var(--foreground) }

.field { fill: var(--field) }
.field.ripe { fill: var(--ripe-field) }
.gravel { fill: var(--gravel) }
.lane { stroke: var(--gravel); stroke-width: 5 }
.lane.side-road { stroke-width: 16 }
.stones { stroke: var(--stones); stroke-width: 2; stroke-linecap: round; stroke-dasharray: 0 11 1 17 0 7 0 23 }
.tick { stroke: var(--input) }
.milepost { font-size: 12px; fill: var(--muted-foreground) }

.cable { stroke: var(--cable); stroke-width: 7 }
.pole { stroke: var(--cable); stroke-width: 1.5 }
:is(.existing, .reached, .possible) rect { fill: var(--cable) }
.possible .cable { stroke-dasharray: 10 6 }
.flag { font-size: 12px; font-weight: 600; fill: white }
.possible .flag { fill: var(--star-ink) }
.possible rect { fill: var(--star) }

.farm { cursor: pointer }
.farm text { font-weight: 500; paint-order: stroke; stroke: var(--field); stroke-width: 4 }
.farm:hover text { text-decoration: underline }
.farm.declined text { fill: var(--muted-foreground) }
.farm.starred text { font-weight: 700 }
.halo { fill: transparent }
.starred .halo { fill: var(--star) }
.spotlit .halo { stroke: var(--possible); stroke-width: 3 }
.neighbor .halo { fill: var(--warning-soft); stroke: var(--possible); stroke-width: 2; stroke-dasharray: 5 3 }
.spark { fill: var(--star); stroke: var(--star-ink); stroke-width: 1.25; stroke-linejoin: round }

.corner { cursor: pointer }
.corner rect { fill: var(--card); stroke: var(--primary-text); stroke-width: 2 }
.corner.waiting rect { stroke: var(--muted-foreground); stroke-dasharray: 5 3 }
.corner text { font-size: 12px; fill: var(--muted-foreground) }
.corner .name { font-size: 13px; font-weight: 600; fill: var(--foreground) }
.corner:hover .name { text-decoration: underline }

.walls { fill: var(--card); stroke: var(--answer); stroke-width: 2; stroke-linejoin: round }
.signed .walls { fill: var(--answer) }
.declined .walls { fill: var(--accent) }
.mark { fill: none; stroke: var(--answer); stroke-width: 2; stroke-linecap: round; stroke-linejoin: round }
.signed .mark { stroke: white }

.legend svg { width: 1.25rem; height: 1.25rem }
.road-map .legend { padding: .875rem 8rem .875rem 1rem; border-top: 1px solid var(--border) }
.ring { width: 1rem; height: 1rem; border: 2px dashed var(--possible); border-radius: 50%; background: var(--warning-soft) }
.ring.starred { border: 0; background: var(--star) }

/* The zoom buttons sit beside the legend, where they hide nothing. */
.road-map :global(.zoomable-buttons) { bottom: -2.55rem }
