.sharing { display: grid; gap: 0.4rem; margin: 0; padding-block-start: 0.65rem; border-block-start: 1px solid #8884 }
p { margin: 0 }
