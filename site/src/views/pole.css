svg { display: block; width: 100%; height: auto; overflow: visible; color: var(--timber) }
svg.down { color: var(--broken) }
svg.leaning { color: var(--caution) }
svg.covered { color: var(--covered) }
svg.repaired { color: var(--mended) }

path { fill: none; stroke: currentColor; stroke-width: 3.2; stroke-linecap: round; stroke-linejoin: round }

.ground { stroke: var(--border); stroke-width: 3; stroke-linecap: butt }
.arm, .tick { stroke-width: 2 }
.snapped { stroke: var(--broken); stroke-width: 3 }

.wire { stroke: var(--timber); stroke-width: 0.8 }
.restrung { stroke: var(--mended); stroke-width: 1.6 }
.cut { stroke: var(--broken); stroke-width: 1.4; stroke-dasharray: 2.5 2.5 }
path.covered { stroke: var(--covered) }
.truck-mark { fill: var(--covered); stroke: var(--card); stroke-width: 1.5; paint-order: stroke }
.down .wire:not(.cut) { opacity: 0.3 }

.pole { transform-origin: 20px 60px }
.leaning .pole { transform: rotate(15deg) }
.down .pole { transform: translate(-8px, -9px) rotate(58deg) scale(0.62) }
.down .pole path { stroke-width: 5 }
.down .pole .arm { stroke-width: 3.2 }

circle { fill: var(--vest) }
text { fill: var(--storm); font-size: 11px; font-weight: 800; text-anchor: middle }

@media (prefers-reduced-motion: no-preference) {
  .pole { transition: transform 0.5s ease-in-out }
}
