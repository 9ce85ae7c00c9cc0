.platform { display: block; width: 100%; border-radius: var(--radius) var(--radius) 0 0; }
text { fill: #d5e0f0; font-size: 12px; text-anchor: middle; }

.pipe, .route, .strand, .handle { fill: none; stroke-linejoin: round; }
.pipe { stroke: #93a7c4; stroke-width: 4; stroke-linecap: round; }
.pipe.idle { stroke: #34496a; stroke-width: 3; }
.casing { fill: #060d17; stroke: #2a3d59; opacity: 0.85; }
.strand { stroke: var(--fluid); stroke-dasharray: 13 3; }
.route { stroke: var(--advice); stroke-width: 3.5; stroke-dasharray: 13 3; }

.valve { fill: #16263d; stroke: #c3d2e6; stroke-width: 1.5; }
.handle { stroke: #fff; stroke-width: 3; stroke-linecap: round; }
.shut .valve, .shut .handle { stroke: #64789a; }

.vessel { fill: #0c1626; stroke: #93a7c4; stroke-width: 1.5; }
.layers rect { fill: var(--fluid); opacity: 0.85; }
.layers .gas { opacity: 0.4; }
.level { fill: var(--advice); opacity: 0.75; transition: y 0.25s linear; }
.busy .vessel { stroke: var(--advice); }
.busy text { fill: var(--advice); font-weight: 600; }

.outlet rect { fill: #0c1626; stroke: var(--fluid); stroke-opacity: 0.6; }
.outlet text { font-size: 11px; }
.outlet.over rect { fill: #5a2026; stroke: var(--alarm); stroke-opacity: 1; }

.flare { translate: 998px 53px; transition: scale 0.6s; }
.flare.roaring { scale: 2.3; }
.flame { fill: #ffb454; }

@media (prefers-reduced-motion: no-preference) {
  .strand, .route { animation: flow 0.6s linear infinite paused; }
  .flame { animation: flicker 0.35s ease-in-out infinite alternate paused; }
  .running :is(.strand, .route, .flame) { animation-play-state: running; }
}

@keyframes flow { to { stroke-dashoffset: -16; } }
@keyframes flicker { to { transform: scale(0.85, 1.12) skewX(-8deg); } }

@media (max-width: 46rem) {
  text { display: none; }
}
