@import "stet/look";

@palette { color: #8a3a62; gray: warm }

:root {
  --font-heading: "Iowan Old Style", "Palatino Linotype", Palatino, Georgia, "Liberation Serif", serif;
  --radius: 10px;
}

@media screen {
  html, body { background: var(--sidebar) }
}

h1 { font-size: 2.1rem }
h1, hgroup { overflow-wrap: anywhere }
h2 { font: 700 1.4rem/1.25 var(--font-heading) }
.alert { max-width: none }
.brand { font: 700 1.2rem var(--font-heading); color: var(--primary-text) }
.account-link { display: flex; text-decoration: none }
main.wedding { max-width: 90rem }
.shell:has(> .wedding) > header { padding-inline: max(1rem, min(3vw, 2.5rem), 50% - 42.5rem) }

/* Just before the sections move to the bottom, the bar has room only for their words. */
@media (48rem <= width < 56rem) {
  .shell > header nav svg { display: none }
}

/* Each line of these has its own direction. A kept draft's text is quoted in a dd. */
input, textarea, dd, .notes { unicode-bidi: plaintext }
dd { text-align: left }

/* A seat's bars are drawn in its --mark, and its name in its --ink. None is red, which means late. */
.seat-1 { --mark: #9b6bb5; --ink: light-dark(#70408b, #d3b1e6) }
.seat-2 { --mark: #cf9236; --ink: light-dark(#83560c, #ecc383) }
.seat-3 { --mark: #4a8bc2; --ink: light-dark(#225f93, #a0c9ec) }
.seat-4 { --mark: #2f9c98; --ink: light-dark(#116a67, #87d6d2) }
.seat-5 { --mark: #7d9f4f; --ink: light-dark(#4c6a23, #bad695) }
.seat-6 { --mark: #a3826b; --ink: light-dark(#72533d, #d8bfad) }

.report-mark { font-size: 0.8rem; font-weight: 600; line-height: 1.1; white-space: nowrap }

/* Cards, for weddings, seats and invitations */

.cards { display: grid; grid-template-columns: repeat(auto-fill, minmax(min(19rem, 100%), 1fr)); gap: 1rem; overflow-wrap: anywhere }
.seat-card { display: grid; gap: 0.5rem; align-content: start; border-top: 4px solid var(--mark) }
:is(.seat-card, .panel, .invitation, .wedding-card) > :not(dialog) { margin-block: 0 }
.seat-card > header { display: flex; justify-content: space-between; align-items: center }
.seat-card > button { justify-self: start }
.new-seat { align-content: center; border: 1px dashed var(--input); background: none; box-shadow: none }
.invitation {
  display: grid;
  justify-items: center;
  gap: 1.25rem;
  padding: 3.5rem 2rem;
  outline: 3px double var(--primary-text);
  outline-offset: -0.9rem;
  text-align: center;
}

/* The timeline and its panel */

.board { display: grid; grid-template-columns: minmax(0, 1fr) 22rem; gap: 1rem; align-items: start }
.board, dialog { overflow-wrap: anywhere }

.panel {
  position: sticky;
  top: 4.25rem;
  display: grid;
  grid-template-columns: 100%;
  gap: 1rem;
  max-height: calc(100dvh - 5.25rem);
  padding: 1.1rem;
  overflow-y: auto;
}
.panel > header { display: flex; justify-content: space-between; align-items: start }
.panel section, .impact { display: grid; grid-template-columns: 100%; gap: 0.25rem }
.panel button.plain { width: 100%; margin: 0; padding: 0 }
.panel h3, .preview h3 {
  display: flex;
  justify-content: space-between;
  align-items: baseline;
  font: 600 0.75rem var(--font-sans);
  letter-spacing: 0.06em;
  text-transform: uppercase;
  color: var(--muted-foreground);
}
.facts { color: var(--muted-foreground) }
.notes { padding-inline-start: 0.75rem; border-inline-start: 3px solid var(--mark); white-space: pre-line }
.outlook { font-size: 1.05rem }
.panel .trial { gap: 0.6rem; padding-top: 1rem; border-top: 1px solid var(--border) }
.trial output { font-size: 1rem; letter-spacing: 0; text-transform: none; color: var(--primary-text) }
.trial .delay { display: grid; grid-template-columns: minmax(0, 1fr) 4.5rem auto; align-items: center; gap: 0.25rem 0.5rem }
.trial .delay > input { width: 100%; min-width: 0 }
.trial .delay > .field-error { grid-column: 1 / -1 }
.trial .segmented { width: 100% }
.trial .segmented > * { flex: 1 }

.slot-line { display: flex; align-items: center; gap: 0.6rem; width: 100%; padding: 0.2rem 0; line-height: 1.25 }
.slot-line::before { content: ""; flex: none; width: 0.6rem; height: 0.6rem; border-radius: 50%; background: var(--mark) }
.slot-line.fixed::before { rotate: 45deg; border-radius: 1px; background: var(--foreground) }
.slot-line b { font-weight: 500 }
.slot-line small { display: block; color: var(--muted-foreground) }
.slot-line .figure { margin-inline-start: auto; text-align: end; white-space: nowrap; font-variant-numeric: tabular-nums }

/* With no room beside the timeline, the selected item's panel covers the foot of the window. It
   isn't a modal sheet, so that the timeline can still be scrolled while a delay is tried. */
@media screen and (width < 68rem) {
  .board { grid-template-columns: 100% }
  .board.has-selection { padding-bottom: 55dvh }
  .panel { position: static; max-height: none }
  .item-panel {
    position: fixed;
    inset: auto 0 0;
    z-index: 30;
    gap: 0.6rem;
    height: 55dvh;
    align-content: start;
    border-radius: 1rem 1rem 0 0;
    box-shadow: 0 -6px 24px #0003;
  }
}

/* The forms for tasks and fixed moments */

.item-dialog { width: 50rem }
.item-dialog form { display: grid; grid-template-columns: minmax(0, 3fr) minmax(0, 2fr); gap: 1rem 1.5rem; max-width: none }
.item-dialog form > :not(.stack, .preview) { grid-column: 1 / -1 }
.field-pair { display: grid; grid-template-columns: minmax(0, 1fr) 7rem; gap: 0.75rem }
.link-picker { display: grid; gap: 0.35rem }
:is(.item-dialog, .report-dialog, .remove-dialog) .preview { display: grid; gap: 0.6rem; align-content: start; padding: 1rem; border: 0; border-radius: var(--radius); background: var(--sidebar) }
.preview strong { font-size: 1.15rem }

/* The buttons stay in reach, however long the preview is. */
.report-dialog, .remove-dialog { width: 28rem }
.report-dialog .preview { max-height: 35dvh; overflow-y: auto }
.remove-dialog .preview { max-height: 55dvh; overflow-y: auto }
.report-dialog footer > button { flex: 1; min-height: 2.75rem }

@media (width < 44rem) {
  .item-dialog form { grid-template-columns: 100% }
}

@media print {
  .screen-only, .panel, .shell > header { display: none }
  .board { display: block }
}

.sign-in { width: 100%; max-width: 24rem; margin-inline: auto }
.signed-out { visibility: hidden }
.sign-in-again { width: 26rem; border: 0; background: none; box-shadow: none }
.sign-in-again[open] { display: grid; gap: 1rem }
.sign-in-again > .row { order: -1 }
.sign-in-again::backdrop { background: var(--background) }
fieldset[name=code] { display: contents }
