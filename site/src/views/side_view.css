.side-view { flex: none; width: 100%; border-radius: 0.6rem; background: linear-gradient(#d3e8ee, #fbf3d2) }
.soil { fill: #e3d8ae }
.trunk { fill: #5d4630 }
.foliage { fill: var(--foliage); stroke: currentColor; stroke-width: 2.5px; stroke-linejoin: round; vector-effect: non-scaling-stroke }
text { fill: currentColor; font-size: 12px; font-weight: 700; text-anchor: middle }

.figure-subject { color: var(--cut) }
.figure-crowded { color: var(--favored) }
.figure-crowded .foliage { fill-opacity: 0.85 }
.figure-bystander { color: transparent; opacity: 0.38 }
.felled { opacity: 0.35; stroke-dasharray: 5 }
