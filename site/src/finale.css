.body { fill: #ffcf3f; stroke: #7a5a00; stroke-width: 1.5; stroke-linejoin: round; }
.glass { fill: #3f6b8c; }
.letter { fill: white; stroke: #b0412e; stroke-width: 1.2; stroke-linejoin: round; }
.wheel { fill: #d5dae0; stroke: #1d232b; stroke-width: 4; }

.burst, .splash { opacity: 0; stroke-linecap: round; }
.burst { stroke-width: 3; animation: burst 1.8s ease-out 4; }
.splash { stroke: #eaf7ff; stroke-width: 8; animation: burst 1.2s ease-out 1.7s; }

@keyframes burst {
  from { opacity: 1; scale: 0.1; }
  60% { opacity: 1; }
  to { opacity: 0; scale: 1.2; }
}
