.figure { scale: var(--spider-size); }
.leg { stroke: #f0b070; stroke-width: 1.7; }
.abdomen { fill: #d9772f; stroke: #4a2414; }
.head { fill: #8f4a22; stroke: #4a2414; }
.cross { stroke: #fff3d8; stroke-width: 2; stroke-dasharray: 1 2.6; }
.eyes { stroke: white; stroke-width: 3.8; }
.pupils { stroke: #1a1010; stroke-width: 1.9; }

.wing { fill: #ecd9b4; }
.eyespot { fill: #96714c; }
.fur { fill: #b08c62; }
.feelers { stroke: #dcc49c; }

.luna .wing { fill: #aef0c4; }
.luna .fur { fill: #f6fff2; }

.beetle .wing { fill: #ffd9c055; }
.beetle .feelers { stroke: #e08a6c; stroke-width: 1.8; }
.shell { fill: #7c2434; stroke: #e08a6c; }
.gleam { stroke: #e08a6c; }
