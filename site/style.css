@import "stet/look";

@palette { color: #2f6b45; gray: warm }

:root {
  --forest: #1f3d2e;
  --paper: #fffaf0;
  --font-size: 15px;
  --radius: 12px;
  --font-sans: ui-rounded, "Nunito", "Segoe UI", system-ui, sans-serif;
  --font-heading: "Iowan Old Style", "Palatino Linotype", Palatino, Georgia, serif;
}

/* Each camper's tent, ropes and pajamas share a pair of colors. */
.camper-0 { --tint: #f07f3c; --shade: #a8430f }
.camper-1 { --tint: #4d94e8; --shade: #1d539c }
.camper-2 { --tint: #e866a8; --shade: #a12566 }
.camper-3 { --tint: #f2c230; --shade: #7d5c00 }
.camper-4 { --tint: #9b78e6; --shade: #5836a8 }
.camper-5 { --tint: #2bb8b0; --shade: #0b6663 }

dialog { background: var(--paper) }
