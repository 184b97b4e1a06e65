.package { overflow: visible; color: var(--tint); }

.tint-red { --tint: #d8352a; }
.tint-orange { --tint: #e9781c; }
.tint-yellow { --tint: #eeb010; }
.tint-green { --tint: #3f9a45; }
.tint-teal { --tint: #12a0a0; }
.tint-blue { --tint: #2f6fd0; }
.tint-violet { --tint: #8554c8; }
.tint-pink { --tint: #e8559a; }
.tint-brown { --tint: #84502c; }
.tint-slate { --tint: #647080; }

.scaled { transform-origin: 60px 120px; transition: scale 0.25s; }

.body { fill: var(--tint); stroke: color-mix(in srgb, var(--tint), black 25%); stroke-width: 0.8; }
.shade { fill: #0004; }
.shine { fill: #fffb; }
.pack-stack .shine { fill: #f3d98b; }
.pack-tray .shine { fill: #e8c49a; }
.label { fill: #fffcf2; }
.emblem { width: 20px; height: 20px; font-size: 20px; }

text { fill: #26201a; font: 700 6.4px var(--font-sans); text-anchor: middle; }

.ghost-outline { fill: none; stroke: var(--foreground); stroke-width: 0.9; stroke-dasharray: 3 2.5; }
