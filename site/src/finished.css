path { stroke-linejoin: round }
.eaves, .shingles { fill: none; translate: 0 -30px }
.eaves { stroke: #4b4440; stroke-width: 84; stroke-linecap: square }
.shingles { stroke: #675e58; stroke-width: 66; stroke-dasharray: 26 6 }
.vane path { fill: none; stroke: #3a322c; stroke-width: 5; stroke-linecap: round }
.far { opacity: 0.5 }
.door { fill: none; stroke: #fffaf0; stroke-width: 7; opacity: 0.8 }
.door rect { fill: #0003 }

.bunting path { fill: #fffaf0 }
.bunting path:nth-child(3n) { fill: #d8503c }
.bunting path:nth-child(3n + 2) { fill: #f5bd35 }
.bunting .string { fill: none; stroke: #6b5236; stroke-width: 3 }

.feet { fill: none; stroke: #e9a323; stroke-width: 3.5 }
.hen { fill: #fffaf0; transform-origin: 0 -18px }
.brown .hen { fill: #b5652e; animation-delay: 0.9s }
.chick .hen { fill: #ffe066; animation-delay: 1.6s }

@media (prefers-reduced-motion: no-preference) {
  .walls { animation: board-up 1s steps(16) }
  .roof { animation: drop 0.5s 0.8s ease-in backwards }
  .party { animation: arrive 0.6s 1.3s backwards }
  .hen { animation: peck 2.6s infinite }
}

@keyframes board-up {
  from { clip-path: inset(-20% 120% -20% -20%) }
  to { clip-path: inset(-20%) }
}

@keyframes drop { from { opacity: 0; translate: 0 -120px } }
@keyframes arrive { from { opacity: 0 } }
@keyframes peck { 0%, 16%, 32% { rotate: 0deg } 8%, 24% { rotate: 55deg } }
