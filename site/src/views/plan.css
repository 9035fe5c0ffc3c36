.plan { display: block; width: 100%; user-select: none }
.plan.live { height: 100% }
.plan:not(.live) { pointer-events: none }
.ground { fill: var(--sunlit) }
.buffer, .stream { fill: none; stroke-linecap: round }
.buffer { stroke: var(--buffer) }
.stream { stroke: #2f86b5 }

.boundary, .boundary-halo { fill: none; stroke-linejoin: round; vector-effect: non-scaling-stroke; pointer-events: none }
.boundary { stroke: var(--boundary); stroke-width: 1.75px }
.boundary-halo { stroke: #ffffffb0; stroke-width: 4px }

.crown {
  fill: var(--foliage);
  fill-opacity: 0.9;
  stroke: #14281a80;
  stroke-width: 0.75px;
  vector-effect: non-scaling-stroke;
  transition: scale 0.8s ease-in-out, fill 0.8s;
}

.crown.over-line { fill-opacity: 0.7; stroke: #55554d; stroke-dasharray: 3 2 }

.crown, .stem { cursor: pointer }
.crown:hover { stroke: white; stroke-width: 2px }
.crown.felled { scale: 0 }
@media (prefers-reduced-motion: reduce) { .crown { transition: none } }

.unmarked { fill: #22301ecc }
.cut { stroke: var(--cut); stroke-width: 3; stroke-linecap: round }
.leave { fill: white; stroke: #22301e; stroke-width: 1.2 }
.favored { fill: var(--favored); stroke: white; stroke-width: 1.6 }
.habitat { fill: var(--habitat); stroke: white; stroke-width: 1.4 }
.line-tree { fill: #ffe94d; stroke: var(--boundary); stroke-width: 1.6 }
.adjoining { fill: white; stroke: #55554d; stroke-width: 1.4; stroke-linejoin: round }

.gap {
  fill: #fffbe680;
  stroke: #2b2a20;
  stroke-width: 1.5px;
  stroke-dasharray: 4 3;
  vector-effect: non-scaling-stroke;
  pointer-events: none;
}

.ring, .ring-tag { color: var(--favored); pointer-events: none }
.current { color: var(--cut) }
.ring circle { fill: none; stroke: currentColor; stroke-width: 3.5 }
.ring .halo { stroke: white; stroke-width: 7 }

.ring-tag, .tag {
  fill: currentColor;
  stroke: white;
  stroke-width: 5;
  stroke-linejoin: round;
  paint-order: stroke;
  font-size: 17px;
  font-weight: 700;
  text-anchor: middle;
}

.tag { color: #8f2e05; stroke-width: 2.5; font-size: 11px }

.scale path { fill: none; stroke: var(--muted-foreground); stroke-width: 1.5 }
.scale text { fill: var(--muted-foreground); font-size: 14px }
