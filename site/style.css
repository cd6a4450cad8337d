@import "stet/look";

@palette { color: #b34a1a; gray: warm }

:root {
  --font-heading: "Iowan Old Style", "Palatino Linotype", Palatino, Georgia, "Liberation Serif", serif;
  --radius: 10px;
  --page: light-dark(#f3ead9, #1d1915);
  --paper: light-dark(#fffaf0, #2a241e);
  --rule: light-dark(#e2d4ba, #453b30);
}

body { background: var(--page) }

/* The picture is as large as it can be while the buttons under it stay in the window. */
main {
  display: grid;
  grid-template-columns: minmax(0, max(44rem, (100dvh - 14rem) * 1000 / 620)) 21.5rem;
  justify-content: center;
  gap: 0.75rem 1rem;
  padding: 0.75rem 1rem 1rem;
}

main > header { grid-column: 1 / -1; display: flex; flex-wrap: wrap; align-items: center; gap: 0.4rem 1.5rem }
h1 { font-size: 1.7rem; letter-spacing: -0.01em }

.window {
  position: relative;
  align-self: start;
  overflow: hidden;
  border-radius: 16px;
  background: var(--paper);
  box-shadow: 0 0 0 1px var(--rule), 0 8px 24px rgb(70 45 15 / 0.12);
}

#glade { display: block; width: 100%; aspect-ratio: 1000 / 620 }

.controls { display: flex; flex-wrap: wrap; align-items: center; gap: 0.5rem; padding: 0 0.9rem 0.9rem }
.controls button { min-height: 2.9rem }
.main { margin-inline-start: auto; min-width: 10.5rem; font-size: 1rem }

.pocket { display: flex; align-items: center; gap: 0.4rem }
.food { position: relative; gap: 0.25rem; padding-inline: 0.45rem 0.7rem }
.food span::first-letter { text-transform: uppercase }
.food-icon { flex: none; width: 1.75rem; height: 1.75rem }

.food b {
  position: absolute;
  inset: -0.45rem -0.3rem auto auto;
  width: 1.25rem;
  border-radius: 50%;
  background: var(--primary);
  color: var(--primary-foreground);
  font-size: 0.75rem;
  line-height: 1.25rem;
}
