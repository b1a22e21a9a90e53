.pad { border-radius: 50%; cursor: crosshair; touch-action: manipulation; -webkit-tap-highlight-color: transparent }
.pad:focus:not(:focus-visible) { outline: none }
