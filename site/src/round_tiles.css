.top { display: flex; align-items: center; justify-content: space-between; gap: 0.5rem }
.ending { font-size: 2rem }
