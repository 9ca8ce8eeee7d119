.turnout { display: grid; grid-template-columns: repeat(auto-fill, minmax(13rem, 1fr)); gap: 1rem; margin: 0; padding: 0; list-style: none }
.turnout li { display: flex; align-items: center; gap: 0.6rem; margin: 0 }
.turnout li > div { display: grid }
