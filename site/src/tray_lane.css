.lane { display: block; width: 100%; border-radius: 8px; background: #cfdfe6 }
text { fill: #3c5866; font-size: 15px; text-anchor: middle }
.end { font-size: 11px; font-weight: 700; letter-spacing: 2px }
.tray { fill: #1f6b52 }
.number { fill: #fff; font-weight: 700 }
.gap { fill: none; stroke: #6d8b99; stroke-width: 1.5; stroke-dasharray: 5 4 }
