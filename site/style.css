@import "stet/look";

@palette { color: #dfae45; gray: warm }

:root {
  --serif: "Iowan Old Style", "Palatino Linotype", Palatino, Georgia, "Liberation Serif", serif;
  --brass: #e6b955;
  --ink: #33261a;
  --pencil: #6f6250;
  --red-ink: #b3321f;
}

.workshop {
  display: grid;
  grid-template: auto minmax(16rem, 1fr) auto / minmax(0, 1fr);
  height: 100dvh;
  background: #1d1611;
}

.workshop > header {
  display: flex;
  align-items: center;
  justify-content: space-between;
  gap: 0.25rem 1rem;
  padding: 0.5rem 1.25rem;
}

h1 {
  margin: 0;
  font: 1.6rem/1.2 var(--serif);
  white-space: nowrap;
}

h1 em { color: var(--brass) }

.actions { display: flex; align-items: center; gap: 0.35rem }

.toasts { --toasts-inset: auto 1rem 8rem auto }

@media (max-width: 50rem) {
  .workshop > header { flex-wrap: wrap; justify-content: center; padding-inline: 0.5rem }
  .roomy { display: none }
  h1 { font-size: 1.3rem }
}

@media (max-width: 22rem) {
  .actions { gap: 0.1rem }
  .actions.visiting { flex-wrap: wrap; justify-content: center }
}

/* A phone held sideways has no height to spare, so the tools and the message go beside the desk. */
@media (orientation: landscape) and (max-height: 28rem) {
  .workshop {
    grid-template:
      "header header header" auto
      "tools desk message" 1fr
      / auto minmax(0, 1fr) clamp(9rem, 21vw, 16rem);
  }

  .workshop > header { grid-area: header; justify-content: space-between }
  .workshop > .desk { grid-area: desk }
  .workshop > footer { display: contents }
  .workshop .tools { grid-area: tools; min-height: 0; margin-bottom: 0.3rem }
  .workshop .message { grid-area: message }

  .workshop :is(.tools, .message) {
    flex-direction: column;
    justify-content: center;
    padding: 0 0.5rem;
  }

  /* The buttons give up some of their height if they have to. */
  .workshop .tools button {
    flex: 0 1 2.6rem;
    min-height: 0;
    flex-direction: row;
    justify-content: start;
    gap: 0.4rem;
    padding: 0 0.6rem;
  }

  .workshop .message p { flex: none; font-size: 0.95rem; text-align: center }
  .toasts { --toasts-inset: auto 0.5rem 0.5rem auto }
}
