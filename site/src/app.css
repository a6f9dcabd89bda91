.app { max-width: 88rem; margin-inline: auto; padding: 0.75rem 1.25rem 2rem }
.masthead { display: flex; flex-wrap: wrap; align-items: center; gap: 0.5rem 2rem; margin-bottom: 0.75rem }
h1 { margin: 0; font-size: 1.35rem }

.workbench { display: grid; grid-template-columns: minmax(0, 1fr) 19.5rem; align-items: start; gap: 1rem 1.5rem }
aside { display: grid; gap: 1rem }
