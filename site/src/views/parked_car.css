.parked {
  padding: 0;
  border-radius: 8px;
  cursor: pointer;
}

.parked:hover { background: none; filter: brightness(1.15) }

.details { display: grid; gap: 8px }
h3 { margin: 0; font-size: 16px }
p { margin: 0; color: var(--faint); white-space: pre-wrap; overflow-wrap: anywhere }
ul { display: flex; flex-wrap: wrap; gap: 6px 14px }
li { display: flex; gap: 6px; align-items: center }
