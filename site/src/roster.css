.join-code { display: flex; flex-wrap: wrap; align-items: center; gap: 0.75rem 1.25rem }
.join-code > div { flex: 1 1 16rem }
.join-code code { padding: 0.25rem 0.75rem; font-size: 1.75rem; letter-spacing: 0.08em; user-select: all }
.name { flex: 1 }
