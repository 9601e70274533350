.silhouette { position: relative; display: block; width: 100%; padding: 0.3rem 0.2rem }
svg { display: block; width: 100%; height: 2rem }
.walls { fill: #0002; stroke: #fffaf0; stroke-width: 45; stroke-linejoin: round }
.raised .walls, .ribbon .walls { fill: #fffaf0 }
.rosette { fill: #3b82e0; stroke: white; stroke-width: 30 }
