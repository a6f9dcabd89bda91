.survey { width: min(40rem, 100vw - 1rem); max-width: none }
h2 { outline: none }
