.pair { display: grid; grid-template-columns: 1fr 1fr; gap: 1rem }
.shortcuts { --gap: 0.4rem; margin-top: -0.5rem }
