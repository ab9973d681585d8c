@import "stet/look";

@palette { color: #1f5a48; gray: warm }

:root {
  --font-heading: "Iowan Old Style", "Palatino Linotype", Palatino, Georgia, "Liberation Serif", serif;
  --font-notation: ui-monospace, "SF Mono", Menlo, Consolas, "Liberation Mono", monospace;
  --old-rule: light-dark(#46688c, #8fb3d9);
  --house-rule: light-dark(#bf4317, #f59260);
  --felt: #153b31;
  --paper: light-dark(#f4efe5, #121413);
  --gutter: max(clamp(0.6rem, 2vw, 1.5rem), (100vw - 84rem) / 2);
}

html, body { background: var(--paper); }
h2 { font-family: var(--font-heading); }

/* Whatever belongs to one of the rules takes its color from --side. */
.old_rule { --side: var(--old-rule); }
.house_rule { --side: var(--house-rule); }
.opponent { --side: light-dark(#6b4d8f, #bfa4e0); }

.key::before {
  content: "";
  display: inline-block;
  width: 0.7em;
  height: 0.7em;
  margin-right: 0.4em;
  border-radius: 2px;
  background: var(--side);
}

/* Every bar and meter is an <i> with a background, which high contrast and printers would drop. */
i, .key::before { forced-color-adjust: none; print-color-adjust: exact; }

.masthead {
  display: flex;
  flex-wrap: wrap;
  align-items: center;
  gap: 0.75rem;
  padding: 0.8rem var(--gutter);
  background: radial-gradient(60rem 14rem at 15% 0, #23594a, var(--felt));
  color: #f7f1e3;
}

.masthead > svg { width: 2.4rem; height: 2.4rem; color: #edc477; }
.masthead hgroup { flex: 1 1 15rem; }
.masthead h1 { color: inherit; font-size: 1.6rem; line-height: 1.1; }
.masthead hgroup p { color: #c3d6cc; font-size: 0.9rem; }
.masthead .row > button { background: #ffffff1f; color: inherit; outline-color: #edc477; }
.masthead .row > button:hover { background: #ffffff38; }

main { display: grid; grid-template-columns: minmax(0, 1fr); gap: 1rem; padding: 1rem var(--gutter) 3rem; }

.overview { display: grid; gap: 0.75rem; padding-bottom: 0.6rem; }
.rules { display: grid; gap: 1rem; grid-template-columns: repeat(auto-fit, minmax(min(20rem, 100%), 1fr)); }

/* Rows of controls, each with a word before it. No control is squeezed: those that don't fit beside
   their word go below it, and wrap there if they must. */
.fields, .fields > div { display: flex; flex-wrap: wrap; gap: 0.35rem; align-items: center; }
.fields > span { width: 3.9rem; color: var(--muted-foreground); font-size: 0.85rem; white-space: nowrap; }
.fields > :is(div, select) { flex: 1 1 calc(100% - 4.3rem); min-width: fit-content; }
.fields > div > select { flex: 1; }
.fields select { width: auto; min-width: fit-content; padding-inline: 0.45rem 1.6rem; }
.pool + .pool, .pool + .pool + .fields { margin-top: 0.3rem; padding-top: 0.65rem; border-top: 1px solid var(--border); }

.questions { padding-top: 0.6rem; }
.questions [role="tablist"] { flex-wrap: wrap; row-gap: 0; }
.questions [role="tabpanel"] { margin-top: 1rem; }
.settings { display: flex; flex-wrap: wrap; gap: 0.6rem 1.75rem; }
.settings > div { display: flex; flex-wrap: wrap; align-items: center; gap: 0.6rem; white-space: nowrap; }
.settings select { width: auto; }
.pair { display: grid; gap: 1rem; grid-template-columns: repeat(auto-fit, minmax(min(18rem, 100%), 1fr)); }

.findings { display: grid; gap: 0.4rem; }
.finding { display: flex; gap: 0.6rem; margin: 0; }
.finding svg { flex: none; margin-top: 0.2em; color: var(--primary-text); }

@media (min-width: 62rem) {
  main { grid-template: "rules overview" auto "rules questions" 1fr / 21.5rem minmax(0, 1fr); align-items: start; }
  .rules { grid-area: rules; grid-template-columns: minmax(0, 1fr); }
}
