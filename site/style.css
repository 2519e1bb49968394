@import "stet/look";

@palette { color: #e9b44c; gray: cool }

/* Each view's own styles are beside it in src/. */
:root {
  --font-heading: "Iowan Old Style", "Palatino Linotype", Palatino, Georgia, "Liberation Serif", serif;
  --font-typed: "American Typewriter", "Courier New", "Liberation Mono", monospace;
  --font-size: 14px;

  --night: #0a0f24;
  --panel: #141b38;
  --cream: #f6ecd4;
  --faint: #a9b3d2;
  --brass: #c9a053;
  --sunlight: #ffd166;
  --shade: #b79cff;
  --coast: #8fc3f0;
  --mint: #7fe3b8;
  --coral: #ff9580;
  --manila: #ecd7a4;
  --ink: #33260f;
}

html { background: var(--night); }

.segmented { background: #1f2850; }
.segmented [aria-pressed="true"] { background: var(--cream); color: var(--night); }

.panel { --background: var(--panel); --card: var(--panel); display: grid; gap: 8px; padding: 12px 16px 14px; border: 1px solid #2b3565; border-radius: 12px; background: var(--panel); }
.panel h2 { margin: 0; color: var(--sunlight); font: italic 700 17px var(--font-heading); letter-spacing: 0; }
.panel p { margin: 0; line-height: 1.4; }
