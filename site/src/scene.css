.scene { display: block; width: 100%; border-radius: 0.875rem; user-select: none; --chalk: #1d3146; }

.at-millbrook {
  --sky-top: #8ecbee; --sky-bottom: #f1f6e4; --sun: #fff3b8; --hills: #6fa887;
  --water: #3b8fb8; --earth: #8a674a; --turf: #72ab50; --leaves: #3b7d50;
}

.at-heron {
  --sky-top: #b4b6e4; --sky-bottom: #ffe6d6; --sun: #fffaf0; --hills: #8c96bb;
  --water: #5a7fa8; --earth: #6f625c; --turf: #86a377; --leaves: #4a6f66;
}

.at-ember {
  --sky-top: #f0ae8f; --sky-bottom: #ffeeb8; --sun: #fff7dc; --hills: #bd8a8c; --clouds: 0.45;
  --water: #4b6c8f; --earth: #8f4c37; --turf: #cf9a45; --leaves: #93462c;
}

.at-frost {
  --sky-top: #9db7cf; --sky-bottom: #eef4f8; --sun: #ffffff; --hills: #9fb6cc; --specks: 0.95;
  --water: #46708f; --earth: #5d6878; --turf: #ffffff; --leaves: #38595f;
}

.at-lantern {
  --sky-top: #111838; --sky-bottom: #454a86; --sun: #f5efd2; --hills: #141a3a; --specks: 0.8;
  --water: #16264d; --earth: #302c42; --turf: #2f544f; --leaves: #16302f; --clouds: 0.12;
  --chalk: #dfe6ff; --iron: #c9d2e6; --on-iron: #161c33; --road: #9aa3bd;
}

.dots { fill: var(--chalk); opacity: 0.3; }
.measure path { fill: none; stroke: white; stroke-width: 1.5; }
.measure text { fill: white; font-size: 18px; font-weight: 700; text-anchor: middle; }
