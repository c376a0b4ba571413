/* The map is as large as it can be while all of it fits in the window. */
svg {
  display: block;
  inline-size: min(100%, max(22rem, (100dvh - 6.5rem) * var(--shape)));
  block-size: auto;
  margin-inline: auto;
  border-radius: 18px;
  box-shadow: 0 12px 40px #0006;
  user-select: none;
  touch-action: manipulation;
  -webkit-tap-highlight-color: transparent;
}

.dimmed { opacity: 0.6 }

svg.night { pointer-events: none }
