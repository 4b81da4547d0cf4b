@import "stet/look";

@palette { color: #2f5d9e; gray: cool; buttons: ink }

:root {
  --radius: 10px;
  --font-sans: "Frutiger", "Segoe UI", "Helvetica Neue", Arial, sans-serif;

  /* The airport's signs are yellow on night blue, in light mode and in dark. */
  --sign: #ffcf24;
  --night: #101827;
  --ground: light-dark(#eef1f5, #090e17);
  --surface: light-dark(#fff, #151e2e);
}

html, body { background: var(--ground) }

/* A verdict has a bright tone for fills, and a deeper one that can be read on a surface. */
.comfortable { --tone: #3ecf8e; --tone-text: light-dark(#09734a, #5fe0a6) }
.tight { --tone: #ffcf24; --tone-text: light-dark(#806000, #ffd84d) }
.unlikely { --tone: #ff9147; --tone-text: light-dark(#b04a00, #ffa869) }
.missed { --tone: #ff6476; --tone-text: light-dark(#c01f37, #ff8c99) }

.panel {
  padding: 1.25rem;
  border: 1px solid var(--border);
  border-radius: 16px;
  background: var(--surface);
}

.panel h2 { margin: 0; font-size: 1.05rem }

dialog[aria-label="Listed queue times"] { width: 34rem }

.eyebrow {
  margin: 0;
  font-size: 0.72rem;
  font-weight: 700;
  letter-spacing: 0.09em;
  text-transform: uppercase;
}

button.go {
  width: 100%;
  height: auto;
  min-height: 3rem;
  font-size: 1.02rem;
  font-weight: 700;
  white-space: normal;
}

@media (prefers-reduced-motion: reduce) {
  * { animation: none !important; transition: none !important }
}
