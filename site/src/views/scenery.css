.star { fill: #dbe7ff; opacity: 0.55; }
.steel { fill: #0c1626; stroke: #34496a; stroke-width: 0.8; }
.bay { fill: #0c1626; opacity: 0.88; }
.brace { fill: none; stroke: #0c1626; stroke-width: 3.5; }
.lattice { fill: none; stroke: #566d92; stroke-width: 1.3; stroke-linejoin: round; }
.window { fill: #22344f; }
.window.lit { fill: #ffd98f; }
.beacon { fill: var(--alarm); }
