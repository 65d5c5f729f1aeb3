.leg { stroke: #f0b070; stroke-width: 1.7; }
.abdomen { fill: #d9772f; stroke: #4a2414; }
.head { fill: #8f4a22; stroke: #4a2414; }
.cross { stroke: #fff3d8; stroke-width: 2; stroke-dasharray: 1 2.6; }
.eyes { stroke: white; stroke-width: 3.8; }
.pupils { stroke: #1a1010; stroke-width: 1.9; }
