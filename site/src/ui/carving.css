.group { gap: 0.6rem; padding-block: 0.75rem 0.9rem; }
.proof {
  --tallest: 16rem;
  width: min(100%, var(--tallest) * var(--shape) + 6%);
  margin-inline: auto;
  padding: 3%;
  box-shadow: 0 1px 4px #0004;
}

.takeaways { grid-template-columns: 1fr 1fr; }
.takeaways .primary, .takeaways small { grid-column: 1 / -1; text-align: center; }

.strip { display: grid; grid-template-columns: repeat(5, minmax(0, 1fr)); align-items: start; gap: 2%; }
.strip button { display: block; padding: 0; border-radius: 0; font-size: 0.8rem; text-align: start; }
.strip span { display: block; padding-top: 0.3rem; line-height: 1.15; white-space: normal; }
.strip :global(canvas) { --tallest: var(--tallest-stage); margin: 0; box-shadow: 0 1px 3px #0004; outline-offset: 2px; }
.strip button:hover :global(canvas) { outline: 2px solid var(--muted-foreground); }
.strip button[aria-pressed="true"] :global(canvas) { outline: 2px solid var(--primary); }

@media screen and (width > 54rem) {
  :global(.upright) .strip { grid-template-columns: minmax(0, 1fr); gap: 0.5rem; }
}

/* A color code has to fit a fifth of a phone's width. */
@media (max-width: 34rem) { .strip button { font-size: 0.7rem; } }
