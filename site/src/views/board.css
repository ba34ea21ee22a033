svg { display: block; max-width: 100%; overflow: visible; user-select: none; animation: arrive 0.3s }
svg:focus { outline: none }
svg:focus-visible { outline: 1px dashed #ffffff60 }
.holding { cursor: grabbing; touch-action: none }

.tissue { fill: #fff6df; fill-opacity: 0.3 }
.chalk { fill: none; stroke: #fff; stroke-width: 0.9; stroke-linecap: round }
text { fill: #fff; font: italic 700 4.4px var(--font-heading); text-anchor: middle }

.pinned { cursor: pointer }
.pinned .tissue { fill-opacity: 0.74 }
.pinned .chalk { stroke: var(--ink); stroke-width: 0.7 }
.pinned text { fill: var(--ink) }
.pin path { stroke: #5d6168; stroke-width: 0.45; stroke-linecap: round }
.pin circle { fill: var(--madder) }

.held .pin { display: none }
.held .chalk { stroke-dasharray: 1.6 1.73; animation: tack 0.8s linear infinite }
.clashing .chalk, .clash { stroke: #ffb054 }
.clash { stroke-width: 1.2; stroke-linecap: round }

@keyframes tack {
  to { stroke-dashoffset: -3.33 }
}
