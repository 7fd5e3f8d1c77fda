@import "stet/look";

@palette { color: #f0b850; gray: cool }

:root {
  --font-heading: "Iowan Old Style", "Palatino Linotype", Palatino, Georgia, "Liberation Serif", serif;
  --font-sans: var(--font-heading);
  --font-size: 16px;
  --radius: 8px;
  --chalk: #f4f0e4;
  --dim: #b3aac6;
  --candle: #f6c566;
  --alarm: #ff9384;
  --slate: #211b31;
  --edge: #3b3352;

  color-scheme: dark;
  background: #0e0b18;
}

/* The look's own surfaces take the night's colors. */
.game.dark {
  --card: var(--slate);
  --popover: var(--slate);
  --secondary: #352d4c;
  --muted: #352d4c;
  --accent: #352d4c;
  --border: var(--edge);
  --muted-foreground: var(--dim);
}

body {
  min-height: 100dvh;
  background: radial-gradient(120% 90% at 35% 0%, #221a38, #0e0b18) no-repeat;
  color: var(--chalk);
}

.game {
  /* The room is as large as it can be while the whole game fits in the window. */
  --stage-width: max(26rem, (100dvh - 8.25rem) * 4 / 3);
  --panel-width: min(19.5rem, 49vw);
  --header-height: 4rem;
  --notice-height: 4rem;

  /* On a phone that's on its side, the room is this wide, so that it and its line fill the height. */
  --phone-stage-width: min(100%, (100dvh - var(--header-height) - var(--notice-height)) * 4 / 3);

  /* A panel that scrolls cuts off what's outside it, so it keeps this much space for glows and rings. */
  --glow: 0.5rem;

  max-width: calc(var(--stage-width) + var(--panel-width) + 4rem);
  margin: 0 auto;
  padding: 0 1.25rem;
  background: none;
}

.game > header {
  display: flex;
  flex-wrap: wrap;
  align-items: center;
  gap: 0 1rem;
  min-height: var(--header-height);
}

h1 {
  margin: 0 auto 0 0;
  font-size: 1.75rem;
  font-weight: 500;
  text-shadow: 0 0 18px #fff4;
}

h1 em { color: var(--candle); }

[role="tablist"] { max-width: 100%; margin: 0; border: 0; box-shadow: none; }
[role="tab"] { position: relative; height: 2.9rem; font-size: 1rem; }

/* A sun sits over its room's name, so that earning one never makes the row wrap. */
.sun { position: absolute; top: 0; left: calc(50% - 0.4rem); display: flex; color: var(--candle); }
.sun svg { width: 0.8rem; height: 0.8rem; }

.room {
  display: grid;
  grid-template: "stage panel" auto "notice panel" 1fr / minmax(0, 1fr) var(--panel-width);
  gap: 0 1.5rem;
  margin: 0;
  padding: 0;
  outline: none;
}

.notice {
  position: relative;
  grid-area: notice;
  min-height: var(--notice-height);
  margin: 0;
  padding-top: 0.8rem;
  color: var(--dim);
  font-size: 1.1rem;
  font-style: italic;
  line-height: 1.3;
  text-align: center;
}

.notice.alarming { color: var(--alarm); }

.panel {
  position: relative;
  display: flex;
  flex-direction: column;
  grid-area: panel;
  gap: 0.75rem;
}

.panel section {
  display: grid;
  gap: 0.65rem;
  padding: 0.85rem 1rem;
  border: 1px solid var(--edge);
  border-radius: 10px;
  background: var(--slate);
}

.panel h2 {
  display: flex;
  justify-content: space-between;
  margin: 0;
  color: var(--dim);
  font-size: 1rem;
  font-weight: 400;
  font-variant-numeric: lining-nums tabular-nums;
}

.panel h2 span { color: var(--chalk); }

.own-room { display: flex; flex-wrap: wrap; gap: 0.4rem; }
.own-room button { flex: 1; padding-inline: 0; }
.panel .jobs .tool { padding-inline: 0; font-size: 0.8rem; }

.extras { display: flex; }

dialog.help { width: 36rem; }
dialog.help h2 { color: var(--candle); font-size: 1.5rem; font-weight: 400; outline: none; }
dialog.help li + li { margin-top: 0.4rem; }

/* In any window that's wider than it's tall, the room stays in view, and only the panel scrolls. */
@media (orientation: landscape) {
  .panel {
    max-height: calc(100dvh - var(--header-height) + var(--glow));
    margin: calc(-1 * var(--glow)) calc(-1 * var(--glow)) 0;
    padding: var(--glow) var(--glow) 0.5rem;
    overflow-y: auto;
  }

  .panel > * { flex: none; }
}

/*
 * A large window needs no more. Each smaller one gets just one of the blocks below, which has all
 * that's different at that size. They repeat each other a little, so that each can be read alone.
 */

/* On an upright phone, everything goes in one column, with the tools next to the room. */
@media (orientation: portrait) and (width <= 60rem) {
  .game { --notice-height: 4.75rem; padding: 0.5rem 0.4rem 1.5rem; }
  .game > header { margin-bottom: 0.75rem; padding-inline: 0.4rem; }
  h1 { font-size: 1.45rem; }
  [role="tablist"] { order: 1; flex-wrap: wrap; justify-content: space-between; gap: 0 0.5rem; width: 100%; }
  [role="tab"] { flex: 1 0 21%; justify-content: center; font-size: 0.9rem; }
  .room { grid-template: "stage" "notice" "panel" / minmax(0, 1fr); }
  .notice { padding-top: 0.5rem; font-size: 1rem; }
  .panel > [aria-label="Forecast"] { order: 1; }
  .panel:not(:has(.verdict)) > button { order: 2; }
}

/* In a small window that isn't a phone's, the header shrinks to keep eight tabs in its row. */
@media (orientation: landscape) and (width > 40rem) and (height > 30rem) and ((width <= 66rem) or (height <= 40rem)) {
  .game > header { flex-wrap: nowrap; gap: 0.75rem; }
  h1 { font-size: 1.1rem; white-space: nowrap; }
  [role="tablist"] { gap: 0.75rem; min-width: 0; overflow-x: auto; }
  [role="tab"] { height: 2.5rem; font-size: 0.85rem; }
}

/* On a phone that's on its side, the header is low, and the room and its line fill the rest. */
@media (orientation: landscape) and (width > 40rem) and (height <= 30rem) {
  .game { --header-height: 2.75rem; --glow: 0rem; max-width: 56rem; padding: 0 0.75rem; }
  .game > header { flex-wrap: nowrap; gap: 0.75rem; }
  h1 { font-size: 1.1rem; white-space: nowrap; }
  [role="tablist"] { gap: 0.75rem; min-width: 0; overflow-x: auto; }
  [role="tab"] { height: var(--header-height); min-height: 0; font-size: 0.85rem; }
  .room { gap: 0 0.75rem; }
  .room > .stage { justify-self: center; width: var(--phone-stage-width); }
  .notice { padding-top: 0.3rem; font-size: 0.9rem; line-height: 1.2; }

  /* The longest line takes two rows, or three under a narrow room. */
  @media (width > 48rem) { .game { --notice-height: 3rem; } }
  @media (width <= 48rem) { .game { --notice-height: 3.75rem; } }
}

/* On a small phone that's on its side, the tabs also take the title's place, and only a screen reader has it. */
@media (orientation: landscape) and (width <= 40rem) {
  .game { --header-height: 2.75rem; --notice-height: 3.75rem; --glow: 0rem; max-width: 56rem; padding: 0 0.75rem; }
  .game > header { flex-wrap: nowrap; gap: 0.75rem; }
  h1 { position: absolute; clip-path: inset(50%); font-size: 1.1rem; white-space: nowrap; }
  [role="tablist"] { flex: 1; justify-content: space-between; gap: 0.25rem; min-width: 0; overflow-x: auto; }
  [role="tab"] { height: var(--header-height); min-height: 0; font-size: 0.8rem; }
  .room { gap: 0 0.75rem; }
  .room > .stage { justify-self: center; width: var(--phone-stage-width); }
  .notice { padding-top: 0.3rem; font-size: 0.85rem; line-height: 1.2; }
  .panel section { padding-inline: 0.6rem; }
}
