.steel { fill: var(--steel); stroke: var(--steel-dark); stroke-width: 1.5; stroke-linejoin: round; }
.lattice { fill: none; stroke: var(--steel-dark); stroke-width: 1.2; }
.cable { stroke: var(--chalk); stroke-width: 1.2; stroke-opacity: 0.55; }

text { font-weight: 700; text-anchor: middle; dominant-baseline: central; }
.mark { fill: white; font-size: 14px; stroke: #0007; stroke-width: 2.5; paint-order: stroke; }

.flag, .sightline, .worker { transition: translate 0.6s ease-in-out; }
.flag text { fill: var(--ink); font-size: 18px; }
.cloth { fill: var(--steel-light); stroke: var(--steel-dark); stroke-linejoin: round; }
.furled { fill: var(--paper); }
.sightline { stroke: var(--steel); stroke-width: 2.5; stroke-dasharray: 9 7; }

.legs { stroke: #2b3a55; stroke-width: 4; }
.face { fill: #e9b58c; }
.hat { fill: #ffd23f; stroke: #a87b00; stroke-width: 0.8; }

.half .span, .half .counterweight { animation: lower 0.5s cubic-bezier(0.3, 1.3, 0.6, 1); }

/* A previewed girder's weight is pale but solid, so that a flag's line can't show through it. */
.faint:not(:has(.span, .furled)), .faint .span > :global(:not(.weight)) { opacity: 0.5; animation: glimmer 1s ease-in-out infinite alternate; }
.faint .span { --iron: #6b7686; --on-iron: white; }

/* So is a previewed flag that's furled, so that the mast's own number can't. */
.faint .furled { fill: var(--steel-light); stroke-dasharray: 3 2; }

.dangerous { --steel: #ffd9de; --steel-dark: #d10f2f; --road: #d10f2f; --iron: #d10f2f; --on-iron: white; }
.dangerous .cable { stroke: #d10f2f; stroke-width: 2; stroke-dasharray: 6 5; stroke-opacity: 1; }
.warning-sign path { fill: #ffd23f; stroke: #d10f2f; stroke-linejoin: round; }
.warning-sign text { fill: var(--ink); font-size: 20px; }

.structure { --fall: 52deg; }
.leans-back { --fall: 24deg; }
.falls-right { rotate: var(--fall); }
.falls-left { rotate: calc(-1 * var(--fall)); }
.falls-right, .falls-left { transition: rotate 1.3s cubic-bezier(0.7, -0.15, 0.9, 0.6) 0.5s; }

@keyframes lower { from { opacity: 0; translate: 0 -36px; } }
@keyframes glimmer { to { opacity: 0.7; } }

@media (max-width: 700px) { .mark { font-size: 17px; } }
