.close-up { display: grid; align-content: center; justify-items: center; gap: 10px; }
.close-up p { max-width: 8.5rem; }

canvas { max-width: 13rem; aspect-ratio: 1; cursor: grab; touch-action: none; }
canvas:active { cursor: grabbing; }
