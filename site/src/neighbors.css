.shadow { fill: #3d5a2a; opacity: 0.3 }
.linen { fill: #fdf7e8 }
.legs, .boots, .arms, .face, .rope { fill: none; stroke-linecap: round; stroke-linejoin: round }
.legs { stroke-width: 15 }
.boots { stroke: #3a2a1c; stroke-width: 10 }
.arms { stroke-width: 10 }
.face { stroke: #2a1a0e; stroke-width: 3 }
.rope { stroke: #8a6a3a; stroke-width: 5 }

@media (prefers-reduced-motion: no-preference) {
  .hauling .figure { animation: heave 0.35s ease-in-out infinite alternate }
  .cheering .figure { animation: jump 0.3s ease-out 16 alternate }
  .cheering > :nth-child(even) .figure { animation-delay: 0.22s }
}

@keyframes heave { from { rotate: -8deg } to { rotate: -20deg } }
@keyframes jump { to { translate: 0 -24px } }
