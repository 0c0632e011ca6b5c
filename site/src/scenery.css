.sky-top { stop-color: var(--sky-top); }
.sky-bottom { stop-color: var(--sky-bottom); }
.sun { fill: var(--sun); }
.specks { fill: white; opacity: var(--specks, 0); }
.cloud { fill: white; opacity: var(--clouds, 0.75); animation: drift 26s ease-in-out infinite alternate; }
.far-hills { fill: var(--hills); opacity: 0.3; }
.near-hills { fill: var(--hills); opacity: 0.5; }
.far-water { fill: color-mix(in srgb, var(--water), var(--sky-bottom)); }
.earth { fill: var(--earth); }
.stratum { fill: none; stroke: black; stroke-width: 9; opacity: 0.08; }
.turf { fill: var(--turf); }
.road { fill: var(--road, #39414d); }
.pier { fill: #69717e; stroke: #3d444f; stroke-width: 2; }
.leaves { fill: var(--leaves); }
.wall { fill: #f4e6c9; }
.roof { fill: #94493a; }
.window { fill: #f7b93e; }
.water { fill: var(--water); opacity: 0.93; }

.ripples {
  fill: none;
  stroke: white;
  stroke-width: 1.5;
  stroke-linecap: round;
  opacity: 0.3;
  animation: drift 9s ease-in-out infinite alternate;
}

@keyframes drift { to { translate: 44px 0; } }
