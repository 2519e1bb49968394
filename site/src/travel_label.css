.travel-label {
  position: relative;
  padding: 34px 20px 18px;
  border-radius: 6px;
  /* The eyelet, and then the card. */
  background:
    radial-gradient(circle at 50% 18px, var(--night) 5px, #b4713f 5.5px 11px, #0000 11.5px),
    linear-gradient(165deg, #f5e5bb, var(--manila));
  color: var(--ink);
  clip-path: polygon(34px 0, calc(100% - 34px) 0, 100% 30px, 100% 100%, 0 100%, 0 30px);
  /* The postmark starts out larger than life, and what clip-path hides would still widen the page. */
  overflow: clip;
}

h2 { margin: 0; padding-bottom: 5px; border-bottom: 3px double; color: #9b2d1f; font: 700 11px var(--font-sans); letter-spacing: 0.22em; text-align: center; text-transform: uppercase; }
p { margin: 0; }
.address { margin-top: 9px; font: 700 17px/1.2 var(--font-typed); }
.contents { font: italic 15px/1.6 var(--font-heading); }

dl { display: block; margin: 4px 0 0; }
dt, dd { display: flex; align-items: baseline; justify-content: space-between; margin: 0; color: inherit; }
dt { margin-top: 7px; font-size: 12px; font-weight: 700; }
small { color: #624c20; font-size: 12px; font-weight: 400; }
dd { height: 24px; border-bottom: 1px dotted #8a7140; font: 700 16px/24px var(--font-typed); white-space: nowrap; }
.mark { color: #a82a1b; }
.mark.met { color: #17663f; }

.postmark {
  position: absolute;
  top: 92px;
  right: 12px;
  padding: 2px 7px;
  border: 4px double;
  border-radius: 6px;
  color: #a82a1b;
  font-size: 15px;
  font-weight: 800;
  letter-spacing: 0.06em;
  text-transform: uppercase;
  rotate: -11deg;
  animation: thump 0.25s ease-in;
}
.postmark.delivered { color: #17663f; }
.postmark.express { background: var(--sunlight); color: #5c3d00; }

@keyframes thump { from { scale: 2.4; opacity: 0; } }

@media (prefers-reduced-motion: reduce) {
  .postmark { animation: none; }
}
