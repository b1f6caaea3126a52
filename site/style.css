@import "stet/look";

@palette { color: #34408f; gray: warm }

/* Early, Late and Night differ in lightness too, so that they can be told apart on a gray printout.
   Added shifts rely on their letters there. */
:root {
  --font-heading: "Iowan Old Style", Charter, Georgia, "Liberation Serif", serif;
  --paper: light-dark(#f5f2eb, #131211);
  --weekday: light-dark(#f7f5f0, #262422);
  --weekend: light-dark(#ebe6da, #35312c);
  --early: #f8cb55;
  --late: #ec8a57;
  --night: light-dark(#34408f, #5a68cf);
  --free: light-dark(#1f8a5b, #45bd88);
  --breach: #c62a35;
  print-color-adjust: exact;
}

.duty-early { --duty: var(--early); --on-duty: #453200 }
.duty-late { --duty: var(--late); --on-duty: #3f1702 }
.duty-night { --duty: var(--night); --on-duty: white }
.duty-added_1 { --duty: #8fd0ee; --on-duty: #062f44 }
.duty-added_2 { --duty: #8f3fa3; --on-duty: white }
.duty-added_3 { --duty: #b3c95a; --on-duty: #272f04 }
.duty-added_4 { --duty: #11707f; --on-duty: white }
.duty-added_5 { --duty: #f5b5d8; --on-duty: #4a0f2f }
.duty-off { --duty: var(--weekend); --on-duty: var(--foreground) }

html, body { background: var(--paper) }

/* No change may move the days, so the scroll bar stays, and words that come and go keep their room. */
html { overflow-y: scroll }
.unsaid { visibility: hidden }
.either { display: grid }
.either > * { grid-area: 1 / 1 }

.app { max-width: 90rem; margin-inline: auto; padding: 1.1rem clamp(0.6rem, 2.5vw, 2rem) 3rem }

.masthead, .card > header {
  display: flex;
  flex-wrap: wrap;
  align-items: center;
  justify-content: space-between;
  gap: 0.5rem 1rem;
}

.card > header hgroup { flex: 1 1 14rem }
.masthead { margin-bottom: 0.75rem }
.masthead h1 { font-size: 1.75rem }
hgroup p { margin: 0; font-size: 0.85rem }

.card { min-width: 0; background: var(--card); --gap: 0.85rem }
.card h2 { font-family: var(--font-heading); font-size: 1.3rem }

.workspace { display: grid; grid-template-columns: minmax(0, 1fr) 22rem; gap: 1rem; align-items: start }
.workspace > .stack { --gap: 0.85rem }

@media (width < 66rem) {
  .workspace { grid-template-columns: minmax(0, 1fr) }
}

@media (width < 40rem) {
  .card { padding: 0.75rem }
}

/* A press may bring up advice on what was typed before it, which mustn't get in its way. */
main:active ~ * :is(.toasts, .toast) { pointer-events: none }

[role="tablist"] { margin-bottom: 1rem }
[role="tab"] { font-size: 1rem; font-weight: 600 }

@media screen {
  .print-only { display: none }
}

@page { margin: 15mm }

@media print {
  :root { color-scheme: light; --paper: white; font-size: 14px }
  .app { padding: 0 }
  html { overflow-y: visible }
  .masthead, [role="tablist"], .workspace, .unsaid { display: none }
}
