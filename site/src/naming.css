form { display: grid; gap: 0.4rem }
label { color: var(--shade); font-weight: 700; font-size: 1rem }

.entry { display: flex; gap: 0.25rem; align-items: center }

input {
  flex: 1;
  inline-size: 0;
  block-size: 3rem;
  border: 2px solid var(--shade);
  outline-color: var(--tint);
  background: #fff;
  font-size: 1.3rem;
  font-weight: 800;
  letter-spacing: 0.08em;
  text-transform: uppercase;
}

input::placeholder { color: #0003 }

.pitch-it { block-size: 3rem; font-weight: 700 }
.pitch-it:enabled { border-color: var(--shade); background: var(--shade); color: #fff }

/* There's always room for two lines, so that nothing jumps while a name is typed. */
.advice { min-block-size: 2lh; margin: 0; color: var(--muted-foreground) }
.tone-good { color: #1d6b35; font-weight: 600 }
.tone-risky { color: #8a5300; font-weight: 600 }
.tone-bad { color: #a8261c; font-weight: 600 }
