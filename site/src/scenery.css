.sun { fill: #fff3c2; stroke: #fff3c255; stroke-width: 44 }
.cloud { fill: white; opacity: 0.65 }
.tuft { fill: none; stroke: #669444; stroke-width: 3; stroke-linecap: round }
.rails { stroke: #f6efdd; stroke-width: 8 }
.posts { stroke: #f6efdd; stroke-width: 68; stroke-dasharray: 11 70 }
.ripples { stroke: #e4f3fb; stroke-width: 5; stroke-linecap: round }
