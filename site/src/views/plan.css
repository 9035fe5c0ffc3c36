.plan { display: block; width: 100%; user-select: none }
.ground { fill: var(--sunlit) }
.buffer, .stream { fill: none; stroke-linecap: round }
.buffer { stroke: #b5dbe0 }
.stream { stroke: #2f86b5 }

.crown {
  fill: var(--foliage);
  fill-opacity: 0.9;
  stroke: #14281a80;
  stroke-width: 0.75px;
  vector-effect: non-scaling-stroke;
}

.scale path { fill: none; stroke: var(--muted-foreground); stroke-width: 1.5 }
.scale text { fill: var(--muted-foreground); font-size: 14px }
