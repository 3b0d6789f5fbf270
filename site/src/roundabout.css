svg { flex: none; width: 14rem; max-width: 100%; height: auto }
text { fill: white; text-anchor: middle; dominant-baseline: central; font-weight: 700 }

.road { fill: none; stroke: #334052; stroke-width: 42 }
.lane { fill: none; stroke: #ffffff80; stroke-width: 1.5; stroke-dasharray: 4 4 }

.stop circle { fill: var(--asphalt); stroke: #aab6c8; stroke-width: 1.5 }
.completed circle { fill: #4cd492; stroke: none }
.waiting circle { fill: var(--marking); stroke: none }
.completed text, .waiting text { fill: var(--asphalt) }

.total { font-size: 32px }
.caption { fill: #c3ccd9; font-size: 12px; font-weight: 400 }
