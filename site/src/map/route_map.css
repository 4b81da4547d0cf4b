.map { overflow: hidden; border: 1px solid #26324a; border-radius: 16px; background: var(--night); color-scheme: dark }
.map :global(.zoomable-frame) { border: 0; border-radius: 0; background: none }

/* The buttons go beside the legend, where they can't cover a gate. */
.map :global(.zoomable-buttons) { inset: calc(100% + 0.4rem) 0.5rem auto auto }

svg { display: block; width: 100%; height: auto }

polyline { fill: none; stroke-linecap: round; stroke-linejoin: round }
.behind { stroke: #dbe3f0; stroke-width: 4 }
.ahead { stroke: var(--tone, var(--sign)); stroke-width: 8 }

/* Dots drift along a new route to show which way it runs, and then rest to spare the battery. */
.current { stroke: var(--night); stroke-width: 3.5; stroke-dasharray: 0 16; animation: drift 0.9s linear 6 }
@keyframes drift { to { stroke-dashoffset: -16 } }

.stop-number circle { fill: #fff; stroke: var(--night); stroke-width: 2 }
.stop-number text { fill: var(--night); font-size: 13px; font-weight: 700; text-anchor: middle }

.you circle { fill: #2f9bff; stroke: #fff; stroke-width: 3 }
.you .ripple { stroke: none; animation: ripple 1.8s ease-out 3 }
@keyframes ripple { to { transform: scale(3.2); opacity: 0 } }

.legend { display: flex; flex-wrap: wrap; align-content: center; gap: 0 0.8rem; min-height: 3.1rem; margin: 0; padding: 0.3rem 9rem 0.3rem 1rem; border-top: 1px solid #26324a; color: #b4c0d4; font-size: 0.78rem; list-style: none }
.legend li { display: flex; align-items: center; gap: 0.3rem; margin: 0 }
.dot { width: 0.8rem; height: 0.8rem; border: 2px solid #fff; border-radius: 50%; background: #2f9bff }
.key { width: 0.9rem }
