.own-words li > div { display: grid }
.rare-finds { display: flex; flex-wrap: wrap; gap: 0.5rem; padding: 0; list-style: none }
.rare-finds li { display: grid; margin: 0; padding: 0.45rem 0.9rem; border: 1px solid var(--border); border-radius: var(--radius); background: var(--card) }
.rare-finds .mine { border-color: var(--primary); box-shadow: 0 0 0 1px var(--primary) }
.joined { font-weight: normal; overflow-wrap: anywhere }
