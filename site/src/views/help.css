.help { width: min(40rem, 100vw - 2rem); max-width: none }
h2 { outline: none }
h3 { margin: 0; font-size: 14px }
li + li { margin-top: 4px }

.help :global(dl.shortcuts) { font-size: 13px }
