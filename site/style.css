@import "stet/look";

@palette { color: #ffb938; gray: cool }

:root {
  --font-size: 14px;
  --font-sans: Inter, "Segoe UI", "Helvetica Neue", "Liberation Sans", sans-serif;
  --font-lamps: ui-monospace, "SF Mono", Consolas, "DejaVu Sans Mono", monospace;
  --radius: 8px;

  --page: #0c1220;
  --panel: #161f33;
  --well: #0e1626;
  --edge: #2a3653;
  --faint: #9aa8c4;

  /* Each kind of guest keeps its color in every drawing. */
  --walk-up: #4cc3ff;
  --return: #ffb938;
  --all-day: #ff6f91;
  --single: #b9a0ff;
  --good: #54dba2;
  --alarm: #ff5f56;

  /* The look's own surfaces are tinted to match. */
  --background: var(--page);
  --card: var(--panel);
  --popover: var(--panel);
  --muted: light-dark(#e4e9f4, #222d47);
  --secondary: var(--muted);
  --accent: var(--muted);
  --border: var(--edge);
  --muted-foreground: var(--faint);
}

.entry-walk_up { --tint: var(--walk-up) }
.entry-return_time { --tint: var(--return) }
.entry-all_day { --tint: var(--all-day) }
.entry-single { --tint: var(--single) }

.segmented { --background: var(--page); background: var(--muted) }

.panel {
  display: flex;
  flex-direction: column;
  gap: 12px;
  min-width: 0;
  padding: 16px;
  border: 1px solid var(--edge);
  border-radius: 14px;
  background: var(--panel);
}

.panel h2 { margin: 0; font-size: 15px }
.panel p { margin: 0 }
.panel :is(th, td) { background: var(--panel) }

/* Past days has many columns, so it packs them and wraps their headings to fit a laptop. */
.past-days :is(th, td) { padding-inline: 6px }
.past-days :is(th, th *) { height: auto; white-space: normal }
.past-days th button { text-align: inherit }

.hint { color: var(--faint); font-size: 12.5px; line-height: 1.4 }

.legend {
  display: flex;
  flex-wrap: wrap;
  gap: 2px 14px;
  margin: 0;
  padding: 0;
  color: var(--faint);
  font-size: 12.5px;
}

.legend li { display: flex; align-items: center; gap: 5px; margin: 0 }
.legend li::before { content: ""; width: 10px; height: 10px; border-radius: 3px; background: var(--tint) }

.legend .stopped { --tint: #5a2f3c }
