.handbook { width: 36rem; border: 1px solid var(--brass); background: var(--panel); color: var(--cream); }
h2 { outline: none; color: var(--sunlight); font: italic 700 24px var(--font-heading); }
p { color: inherit; }
b { color: var(--sunlight); }
li + li { margin-top: 8px; }
