.app { max-width: 88rem; margin-inline: auto; padding: 0.75rem 1.25rem 2rem }
.masthead { display: flex; flex-wrap: wrap; align-items: center; justify-content: space-between; gap: 0.25rem 2rem }
h1 { display: flex; align-items: center; gap: 0.5rem; margin: 0; font-size: 1.35rem }
h1 :global(svg) { color: var(--primary) }
.medal { color: #2f9e62; font-weight: 700 }
.star { color: #d99a00 }
.link-failure { margin: 0.5rem 0 0.25rem }

.workbench { display: grid; grid-template-columns: minmax(0, 1fr) 19.5rem; align-items: start; gap: 1rem 1.5rem; margin: 0; padding: 0.25rem 0 0 }
aside { display: grid; gap: 1rem }

@media (width < 68rem) {
  .app { padding-inline: 0.75rem }
  .workbench { display: flex; flex-wrap: wrap; gap: 0.5rem 1.5rem }
  .site { display: grid; grid-template-columns: minmax(0, 1fr); width: 100% }
  aside { display: contents }
}

/* On a phone there's no room for an award beside its house's name, so it goes underneath. */
@media (width < 34rem) {
  .masthead :global([role="tablist"]) { align-items: stretch; gap: 0.7rem }
  .masthead :global([role="tab"]) { flex: 0 1 auto; flex-direction: column; justify-content: start; gap: 0; height: auto; padding-block: 0.6rem; line-height: 1.2; white-space: normal }
}

@media (width < 28rem) {
  .masthead :global([role="tab"]) { font-size: 0.8rem }
}
