@import "stet/look";

@palette { color: #f2a91f; gray: warm }

:root {
  --font-size: 0.875rem;
  --font-heading: "Iowan Old Style", "Palatino Linotype", Palatino, Georgia, "Liberation Serif", serif;
  --spacing: 3.5px;
  --background: light-dark(#fffaf0, #140b05);
  --border: light-dark(#e8dcc4, #38250f);
  --gold: #f2b640;
}

.workshop {
  display: grid;
  grid-template:
    "header header header" auto
    "building stage finishing" minmax(0, 1fr) / 19rem minmax(0, 1fr) 19rem;
  height: 100dvh;
  accent-color: var(--gold);
}

.workshop > header {
  grid-area: header;
  display: flex;
  flex-wrap: wrap;
  align-items: center;
  justify-content: space-between;
  gap: 0.5rem 1rem;
  padding: 0.6rem 1.1rem;
  border-bottom: 1px solid var(--border);
}

h1 { color: var(--gold); font-size: 1.6rem; font-weight: 500; line-height: 1.1; }
h2 { color: var(--gold); font: 500 1.15rem/1.2 var(--font-heading); }
small { color: var(--muted-foreground); }

.stage {
  grid-area: stage;
  display: flex;
  flex-direction: column;
  gap: 0.6rem;
  padding: 1rem 0.25rem 0.75rem;
}

.picture-space { flex: 1; display: grid; place-items: center; container-type: size; }

.building { grid-area: building; }
.finishing { grid-area: finishing; }
.panel { position: relative; overflow-y: auto; padding: 0 1.1rem; scrollbar-width: thin; }

.panel section {
  display: grid;
  grid-template-columns: minmax(0, 1fr);
  gap: 0.55rem;
  padding: 0.85rem 0;
}

.panel section + section { border-top: 1px solid var(--border); }

.choice {
  display: grid;
  grid-template-columns: 4.5rem minmax(0, 1fr);
  align-items: center;
  gap: 0.4rem;
  font-weight: 400;
}

.choice input, .choice .input { grid-column: auto; width: 100%; }
.choice .segmented { display: flex; width: 100%; }
.choice .segmented button { flex: 1; padding-inline: 0.2rem; height: auto; }

.start-number {
  display: grid;
  place-items: center;
  place-content: center;
  width: 24px;
  height: 24px;
  border-radius: 50%;
  background: #fff8e6;
  color: #2a1404;
  font-size: 0.8rem;
  font-weight: 700;
}

/* In a smaller window the panels scroll in one column, while the picture stays in sight. */
@media (width < 68rem) or (height <= 30rem) {
  .workshop {
    grid-template:
      "header header" auto
      "stage building" auto
      "stage finishing" auto / minmax(0, 1fr) 19rem;
    height: auto;
  }

  .stage { position: sticky; top: 0; height: calc(100dvh - 4.5rem); padding-left: 1rem; }
  .finishing section { border-top: 1px solid var(--border); }
}

@media (height <= 30rem) {
  .stage { height: 100dvh; }
}

@media (width < 42rem) {
  .workshop { display: block; }

  .stage {
    z-index: 1;
    height: min(100vw + 5rem, 56svh);
    padding: 0.5rem 0.75rem;
    background: var(--background);
    border-bottom: 1px solid var(--border);
  }

  .panel * { scroll-margin-top: 58svh; }
}

/* If it's short as well, there's no room for both, so the picture scrolls with the panels. */
@media (width < 42rem) and ((height <= 30rem) or (orientation: landscape)) {
  .stage { position: static; height: min(100vw + 5rem, 100svh); }
  .panel * { scroll-margin-top: 0; }
}
