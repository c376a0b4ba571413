.goal { display: flex; flex-wrap: wrap; gap: 0.25rem 0.5rem; justify-content: space-between }
meter { inline-size: 100% }

.nightfall { block-size: 3rem; font-size: 1.05rem; font-weight: 700 }
.nightfall:enabled { border-color: #1b2759; background: #1b2759; color: #ffe9a3 }
.nightfall:enabled:hover { background: #2a3a7d }
