/* It stays at the top as the list shrinks, clear of a phone's keyboard. */
:global(dialog.main-picker) { margin-block-start: 1rem }
.row { flex-wrap: nowrap }
h2 { margin: 0 }
:global(.main-picker [role=listbox]) { max-height: 45dvh; overflow-y: auto }
:global(.main-picker [role=option]) { min-height: 2.75rem; white-space: normal }
