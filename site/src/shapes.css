.web { fill: var(--steel); stroke: var(--steel-dark); stroke-width: 1.5; stroke-linejoin: round; }
.truss { fill: none; stroke: var(--steel-dark); stroke-width: 1.5; stroke-linejoin: round; }
.deck { stroke: var(--road, #39414d); stroke-width: 4; }
.weight circle { fill: none; stroke: var(--iron, #28323f); stroke-width: 2; }
.weight path { fill: var(--iron, #28323f); stroke: var(--iron, #28323f); stroke-linejoin: round; }
.weight text { fill: var(--on-iron, white); font-size: 15px; font-weight: 700; text-anchor: middle; }
