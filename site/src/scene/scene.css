.scene { position: relative; container-type: inline-size }
svg { display: block; width: 100%; height: auto; border-radius: 14px }

.flow-switch { position: absolute; top: 0.5rem; right: 0.5rem; padding: 0.3rem 0.7rem 0.3rem 0.4rem; border-radius: 2rem; background: var(--card); font-size: 0.8rem }
.flow-note { margin: 0.4rem 0 0; font-size: 0.8rem; text-align: center }

/* This keeps the focus clear of the sticky toolbar, which wraps to four rows at its narrowest. */
.scene :global(:is(button, input)) { scroll-margin-top: 15rem }
