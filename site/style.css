@import "stet/look";

@palette { color: #b34a1a; gray: warm }

:root {
  --font-heading: "Iowan Old Style", "Palatino Linotype", Palatino, Georgia, "Liberation Serif", serif;
  --radius: 10px;
  --page: light-dark(#f3ead9, #1d1915);
  --paper: light-dark(#fffaf0, #2a241e);
  --leaf: light-dark(#38772f, #8fd07f);
  --rule: light-dark(#e2d4ba, #453b30);
}

html, body { background: var(--page) }

/* The picture is as large as it can be while the buttons under it stay in the window. */
main {
  display: grid;
  grid-template-columns: minmax(0, max(48.5rem, (100dvh - 14rem) * 1000 / 620)) 21.5rem;
  justify-content: center;
  gap: 0.75rem 1rem;
  padding: 0.75rem 1rem 1rem;
}

main > header { grid-column: 1 / -1; display: flex; flex-wrap: wrap; align-items: center; gap: 0.4rem 1.5rem }
main > header nav { display: flex }
main > .alert { grid-column: 1 / -1 }
h1 { margin: 0; font-size: 1.7rem; letter-spacing: -0.01em }

.window {
  position: relative;
  align-self: start;
  overflow: hidden;
  border-radius: 16px;
  background: var(--paper);
  box-shadow: 0 0 0 1px var(--rule), 0 8px 24px rgb(70 45 15 / 0.12);
}

/* The grid area counts only in a short window, where .window is a grid. */
#glade { display: block; grid-area: picture; width: 100%; aspect-ratio: 1000 / 620; outline-offset: -3px }
#glade.pointing { cursor: pointer }

.plaque:not(:empty) {
  position: absolute;
  inset: 0.6rem 0.6rem auto auto;
  max-width: min(20rem, 75%);
  padding: 0.4rem 0.7rem;
  border-radius: 10px;
  background: var(--paper);
  box-shadow: 0 0 0 1px var(--rule);
  font-size: 0.84rem;
  line-height: 1.35;
  pointer-events: none;
}

.plaque b { display: block; font: 700 1.15em var(--font-heading) }
.plaque b::first-letter { text-transform: uppercase }

.controls { display: flex; flex-wrap: wrap; align-items: center; gap: 0.35rem; padding: 0 0.75rem 0.9rem }
.controls button { min-height: 2.9rem }

/* Clap stays beside the main button when the row wraps, and shrinks to leave the pocket room. */
.calls { display: flex; flex: 1; justify-content: end; gap: inherit }
.calls button { padding-inline: 0.6rem; font-size: 1rem }
.clap { flex: 1 0 auto; max-width: 7.5rem }
.main { min-width: 7.5rem }

.pocket { display: flex; align-items: center; gap: 0.3rem }
.food { position: relative; gap: 0.15rem; padding-inline: 0.3rem 0.55rem }
.food span::first-letter { text-transform: uppercase }
.food-icon { flex: none; width: 1.75rem; height: 1.75rem }

.food b {
  position: absolute;
  inset: -0.45rem -0.3rem auto auto;
  width: 1.25rem;
  border-radius: 50%;
  background: var(--primary);
  color: var(--primary-foreground);
  font-size: 0.75rem;
  line-height: 1.25rem;
}

.controls [aria-disabled="true"] { opacity: 0.55; cursor: default }
.controls button:not(.primary, .ghost) { background: var(--page); box-shadow: inset 0 0 0 1px var(--rule) }
.controls button:not(.primary, .ghost, .clap[aria-disabled="true"]):enabled:hover { background: var(--rule) }
.controls button[aria-pressed="true"] { box-shadow: inset 0 0 0 2px var(--primary) !important }

.narration { display: flex; flex-wrap: wrap; align-content: start; justify-content: space-between; column-gap: 1rem; min-height: 4.4rem; padding: 0.65rem 1rem 0.6rem }
.news { width: 100%; font: 1.2rem / 1.3 var(--font-heading) }
.hint { color: var(--muted-foreground); font-size: 0.9rem }
.forecast { color: var(--leaf); font-size: 0.9rem; font-weight: 600 }
.urgent .hint { color: var(--primary-text); font-weight: 600 }

.calendar { display: flex; flex-wrap: wrap; align-items: center; gap: 0.3rem 0.9rem; margin-inline-start: auto }
.calendar p { font: 1.1rem var(--font-heading) }
.calendar ol { display: flex; gap: 3px; margin: 0; padding: 0; list-style: none }

.calendar li {
  margin: 0;
  padding: 0.2rem 0.6rem;
  border-radius: 1rem;
  background: color-mix(in srgb, var(--tint) 15%, transparent);
  font-size: 0.8rem;
}

.calendar li[aria-current] { background: var(--tint); color: white; font-weight: 600 }
.autumn { --tint: #b34a1a }
.winter { --tint: #48679e }
.spring { --tint: #3d7a35 }

/* The side takes its height from the picture, and scrolls inside that. */
aside { display: flex; flex-direction: column; gap: 0.75rem; contain: size }
.panel { padding: 0.8rem 0.9rem; border-radius: 16px; background: var(--paper); box-shadow: 0 0 0 1px var(--rule) }
.panel h2 { display: flex; justify-content: space-between; align-items: baseline; font: 700 1.15rem var(--font-heading) }
.notebook [role="tablist"] { padding-inline: 0.4rem }
.panel h2 small { color: var(--muted-foreground); font: 0.8rem var(--font-sans) }

.ledger dl { display: grid; grid-template-columns: repeat(5, 1fr); gap: 4px; margin: 0.5rem 0 0 }

.ledger dl div {
  display: flex;
  flex-direction: column-reverse;
  padding: 0.3rem 0;
  border-radius: 8px;
  background: color-mix(in srgb, var(--tint) 13%, transparent);
  text-align: center;
}

.ledger dt { color: inherit; font-size: 0.74rem; font-weight: 400 }
.ledger dd { margin: 0; color: var(--tint); font: 700 1.5rem / 1.15 var(--font-heading) }
.ledger .zero dd { opacity: 0.45 }
.carried { --tint: light-dark(#96660c, #e6b957) }
.buried { --tint: light-dark(#6f4a2b, #cfa67f) }
.eaten { --tint: light-dark(#b34a1a, #f39662) }
.stolen { --tint: light-dark(#2c68b0, #86b6f0) }
.sprouted { --tint: var(--leaf) }

@media (prefers-reduced-motion: no-preference) {
  .ledger :not(.zero) > dd { animation: pop 0.4s ease-out }
}

@keyframes pop { from { scale: 1.6 } }

p { margin: 0 }

.notebook { display: flex; flex: 1; flex-direction: column; min-height: 0; padding: 0.3rem 0.5rem 0.5rem }
.notebook [role="tabpanel"] { flex: 1; min-height: 0; overflow-y: auto; margin: 0; padding: 0.4rem 0 0 }
.nothing-yet { padding: 1.5rem 1rem; color: var(--muted-foreground); font: italic 1.05rem / 1.45 var(--font-heading) }

.memories, .memories ul { margin: 0; padding: 0; list-style: none }
.memories > li { display: flex; align-items: center; gap: 0.4rem; margin: 0 0 3px; padding: 0.35rem 0.4rem; border-radius: 10px; outline-offset: -2px }
.memories > li.due { background: color-mix(in srgb, #48679e 10%, transparent) }
.memories > li:is(:hover, :focus) { background: var(--page) }
.memories .nut { display: grid; justify-items: center; width: 2.3rem }
.memories small { color: var(--muted-foreground); font-size: 0.72rem }
.memories ul { flex: 1; min-width: 0 }
.memories ul li { display: flex; align-items: center; gap: 0.4rem; margin: 0; font-size: 0.84rem; line-height: 1.4 }
.memories i { flex: none; width: 0.55rem; height: 0.55rem; border-radius: 50% }
.memories span { flex: 1 }
.memories button { gap: 0.15rem; min-height: 0; font-size: 0.78rem }
.spoiled span { color: var(--muted-foreground); text-decoration: line-through }
.spoiled i { opacity: 0.3 }

.notes, .story { padding: 0 0.5rem; font-size: 0.86rem }
:is(.notes, .story) h3 { margin: 0.5rem 0 0.2rem; font: 700 1rem var(--font-heading) }
:is(.notes, .story) ul { margin: 0; padding-inline-start: 1rem }
:is(.notes, .story) li { margin: 0.15rem 0 }
.story .lead { margin-top: 0.4rem; font: 1.1rem / 1.3 var(--font-heading) }
.story b { color: var(--leaf); font-weight: 600 }

.story .wild {
  display: flex;
  align-items: center;
  gap: 0.5rem;
  margin-top: 0.3rem;
  padding: 0.55rem 0.7rem;
  border-radius: 10px;
  background: #3d7a35;
  color: white;
  font-weight: 600;
}

.twigs, .meals p { font-size: 0.82rem }
.twigs { margin-top: 0.55rem }
.meals p { color: var(--muted-foreground) }
.meals div { display: flex; gap: 3px; align-items: center; margin: 0.45rem 0 0.2rem }
.meals i { display: grid; flex: 1; place-items: center; height: 0.5rem; border-radius: 1rem; background: var(--rule); transition: background 0.4s }
.meals i.kit { flex: none; width: 1.5rem; height: 1.5rem; color: var(--muted-foreground) }
.meals i.had { background: var(--primary); color: var(--primary-foreground) }

dialog { --background: var(--paper); --card: var(--paper); background: var(--paper) }
dialog h2 { outline: none; font: 700 1.5rem var(--font-heading) }
dialog p { margin: 0.6rem 0 }
dialog footer { display: flex; justify-content: end; gap: 0.5rem; margin-top: 1rem }
dialog.record { width: 58rem; max-width: calc(100vw - 2rem) }
dialog.help { width: 38rem; max-width: calc(100vw - 2rem) }

/* Both records look like leaves of the notebook. The rows scroll, so that Close stays in sight. */
.record .rows { max-height: max(12rem, 100dvh - 20rem); border: 1px solid var(--rule); border-radius: 12px; background: var(--paper) }
.record .rows + div { margin-top: 0.6rem }
.record :is(tr, td, th) { border-color: var(--rule) }
.record footer button { background: var(--page); box-shadow: inset 0 0 0 1px var(--rule) }
.record thead th { background: var(--page); color: var(--foreground); font: 700 0.95rem var(--font-heading) }
.record thead button { color: inherit; font: inherit }
.record tbody tr { --row-background: var(--paper) }
.record tbody tr:nth-child(even) { --row-background: color-mix(in srgb, var(--page) 45%, var(--paper)) }
.record tbody tr:has(.badge) { --row-background: color-mix(in srgb, var(--leaf) 14%, var(--paper)) }
.record tbody tr > :first-child { font: 700 1rem var(--font-heading) }
.record .badge { background: #3d7a35; color: white; font-family: var(--font-sans) }
.record :is(.eaten, .stolen, .sprouted) { color: var(--tint); font-weight: 600 }

/* On a narrow screen the rows are cards, which need their own padding for their labels. */
@media (min-width: 49rem) {
  .record .rows { margin: 0; padding: 0 }
  .record :is(td, th) { padding-inline: 0.8rem }
}

.help p { color: inherit }
.help b { color: light-dark(var(--tint), color-mix(in srgb, var(--tint) 50%, white)) }
.help .shortcuts { columns: 2 12rem; column-gap: 2rem; display: block }
.help footer { justify-content: space-between }

/* With no room beside the picture, the side panel is stacked under it and has its own height. A
   short window runs out of room sooner, since its buttons are beside the picture too. */
@media (max-width: 62rem), (max-height: 40rem) and (orientation: landscape) and (width < 72rem) {
  aside { contain: none }
  .notebook { flex: none; max-height: 28rem }
}

@media (max-width: 62rem) {
  main { grid-template-columns: minmax(0, 1fr); padding-inline: 0.5rem }
  main > header nav { margin-inline-start: auto }
  .calendar { order: 1; width: 100%; justify-content: space-between }
}

@media (max-width: 40rem) {
  h1 { font-size: 1.2rem }
  main > header { gap: 0.2rem 0 }
  main > header nav button { padding-inline: 0.45rem }
  main > header nav svg { display: none }
  .calendar p { font-size: 0.9rem }
  .calendar { column-gap: 0.3rem }
  .calendar li { padding: 0.15rem 0.3rem; font-size: 0.7rem }
  .narration { min-height: 6.6rem; padding-inline: 0.75rem }
  .news { font-size: 1.05rem }
  .plaque:not(:empty) { inset: 0.3rem 0.3rem auto auto; padding: 0.25rem 0.5rem; font-size: 0.72rem }
  .controls { padding-inline: 0.6rem }
  .controls > button { flex: 1 }
  .calls button { flex: 1 0 auto; max-width: none }
  .pocket { width: 100%; gap: 0.3rem }
  .controls .food { flex: 1; flex-direction: column; gap: 0; height: auto; padding: 0.3rem 0; font-size: 0.75rem }
}

/* In a short window the buttons stand beside the picture, so that only the news is under it. */
@media (max-height: 40rem) and (orientation: landscape) {
  main {
    --picture: max(350px, (100dvh - 5.75rem) * 1000 / 620);
    --window: minmax(0, calc(var(--picture) + 21rem));
    grid-template-columns: var(--window);
    padding-inline: 0.5rem;
  }

  .window { display: grid; grid-template: "picture controls" "news news" / minmax(0, var(--picture)) minmax(16rem, 1fr) }
  .plaque:not(:empty) { grid-area: picture }
  .narration { grid-area: news; min-height: 4rem; padding: 0.4rem 0.75rem }
  .news { font-size: 1rem }
  .hint, .forecast { font-size: 0.8rem }
  .controls { grid-area: controls; align-content: end; padding: 0.5rem 0.5rem 0 }
  .controls > button { flex: 1 0 auto }
  .calls { flex-basis: 100%; flex-wrap: wrap }
  .calls button { flex: 1 0 auto; max-width: none; font-size: 0.9rem }
  .pocket { display: grid; grid-template-columns: 1fr 1fr auto; width: 100% }
  .pocket .icon { grid-area: 1 / 3 / 3 }
  .controls .food { padding-inline: 0.1rem 0.3rem; font-size: 0.78rem }

  @media (min-width: 72rem) {
    main { grid-template-columns: var(--window) 21.5rem }
    aside { min-height: 28rem }
  }
}
