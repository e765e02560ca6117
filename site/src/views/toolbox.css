/* The height is fixed, so that the sheet doesn't move when the message changes. */
footer { display: flex; align-items: center; gap: 0.4rem 1.25rem; height: 4.5rem; padding: 0 1.25rem }

.tools { display: flex; gap: 0.35rem }
.tools button { min-height: 2.6rem }
.tools [aria-pressed="true"] { background: var(--brass); border-color: var(--brass); color: var(--ink) }

@media (max-width: 60rem) {
  footer { flex-direction: column-reverse; align-items: stretch; height: 7.75rem; padding: 0.4rem 0.75rem }
  .tools button { flex: 1; flex-direction: column; gap: 0.1rem; height: auto; min-width: 0; padding: 0.35rem 0 }
}

/* Here the longest message takes four lines. */
@media (max-width: 26rem) {
  footer { height: 9rem }
}

/* Here the tools would otherwise squeeze the message that's beside them. */
@media (60rem < width <= 68rem) {
  .tools button { padding-inline: 0.5rem }
}

/* And here they'd be too narrow for their names. */
@media (width < 20rem) {
  .tools { gap: 0.1rem }
  .tools button { font-size: 0.8rem }
}
