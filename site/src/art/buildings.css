.window { fill: var(--window, #4d3d38); transition: fill 1s; }
.planks { fill: none; stroke: #4a372833; }
.leaves { fill: none; stroke: #ffffff44; stroke-width: 3; }
.apples { stroke: #d8503c; stroke-width: 7; }
.fence { fill: none; stroke: #8d6c48; stroke-width: 3.5; stroke-linecap: round; }
.sails { animation: turn 24s linear infinite; }

@keyframes turn {
  to { transform: rotate(360deg); }
}
