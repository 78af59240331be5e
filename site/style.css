@import "stet/look";
@palette { color: #8fcf4a }

:root { color-scheme: dark; --font-size: 14px; --font-heading: "Iowan Old Style", Palatino, Georgia, serif; }
body, .darkroom { margin: 0; background: #0b0f0d; }
canvas { display: block; width: 100%; }

.dish { position: relative; width: min(100%, 100dvh - 5.5rem); margin-inline: auto; }
.dish canvas { aspect-ratio: 1; touch-action: none; cursor: crosshair; }
.dish .alert { position: absolute; inset: 45% 15% auto; }
