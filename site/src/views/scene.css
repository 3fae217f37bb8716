.scene { position: absolute; inset: 0; overflow: clip; user-select: none; touch-action: none }
canvas { display: block; width: 100%; height: 100%; cursor: grab }
canvas:active { cursor: grabbing }
