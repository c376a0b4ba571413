/* This keeps to one line, and any word that doesn't fit wraps out of sight. */
.ideas {
  display: flex;
  flex-wrap: wrap;
  gap: 1rem 0.3rem;
  block-size: calc(2rem + 8px);
  margin: -4px;
  padding: 4px;
  overflow: hidden;
}

button { block-size: 2rem; min-block-size: 0; border-radius: 1rem }
.word { padding-inline: 0.6rem; font-size: 0.8rem; font-weight: 700 }
