.scene { position: absolute; inset: 0; overflow: clip; user-select: none }
canvas { display: block; width: 100%; height: 100%; cursor: grab; touch-action: none }
canvas:active { cursor: grabbing }
