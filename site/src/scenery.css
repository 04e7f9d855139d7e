path { stroke-linecap: round; stroke-linejoin: round }

.tile { width: 1.6em; height: 1.6em; flex: none }
.meadow { fill: var(--meadow) }
.mown { fill: #d9e5ad }
.grid { fill: none; stroke: #4d6420; stroke-opacity: 0.14 }
.shade { fill: #4d6420; opacity: 0.16 }

.tuft { fill: none; stroke: #b0c57a; stroke-width: 1.6 }
.daisies { stroke: #fffef5; stroke-width: 4.5 }

.shore { fill: none; stroke: #f6f1d3; stroke-width: 55 }
.water { fill: none; stroke: #8ccfe3; stroke-width: 48 }
.ripple { fill: none; stroke: #e4f7fb; stroke-width: 2 }
.lily { fill: #6db98d }
.bloom { fill: #ffdbe6 }

.wall { fill: #fff7e4; stroke: #d9c49b }
.tiles { fill: #d9695a; stroke: #d9695a; stroke-width: 3 }
.courses { stroke: #b94f44; stroke-width: 1.3 }
.chimney, .door { fill: #9a6a4f }
.window { fill: #e9cf94 }

.trunk { stroke: #8a6547; stroke-width: 4 }
.leaves { fill: #5ea269; stroke: #5ea269; stroke-width: 2 }
.far-leaves { fill: #43855b; stroke: #43855b; stroke-width: 2 }
.glint { fill: none; stroke: #8fc68b; stroke-width: 2.5 }
