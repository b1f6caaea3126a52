.wheel { width: 100%; user-select: none; touch-action: pan-y }

path, .band, .edge { fill: none }
text { text-anchor: middle; dominant-baseline: central }

.face { fill: var(--weekday) }
.weekend-wedge { stroke: var(--weekend) }
.gap { stroke: var(--breach); opacity: 0.3 }
.notch { stroke: var(--breach); stroke-width: 6 }
.caption { fill: var(--muted-foreground); font-size: 13px }

.ring { cursor: grab }
.wheel:active { cursor: grabbing }
.band { stroke: transparent }
.ring:hover .band { stroke: color-mix(in srgb, var(--foreground) 9%, transparent) }
.edge { stroke: var(--card); stroke-width: 2 }
.shift, .pause { stroke: var(--duty) }
.pause { opacity: 0.45 }
.knob { fill: var(--foreground); stroke: var(--card) }
.letter { fill: var(--card); font-size: 10px; font-weight: 700 }

.hub { color: var(--free) }
.hub.has-gaps { color: var(--destructive) }
.hub circle { fill: var(--card); stroke: currentColor; stroke-width: 4 }
.figure { fill: currentColor; font: 700 25px var(--font-heading) }
