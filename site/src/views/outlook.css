.outlook {
  display: flex;
  flex-wrap: wrap;
  align-items: center;
  gap: 0.5rem 2rem;
  scroll-margin-top: 0.75rem;
  padding-block: 0.9rem;
  border-color: var(--tone);
  background: color-mix(in srgb, var(--tone) 13%, var(--surface));
}

.answer { flex: 1 1 16rem }
.answer p { margin: 0 }
.answer .eyebrow { color: var(--tone-text) }
.answer .faster { margin-top: 0.35rem }
.faster b { display: block; color: var(--tone-text); font-size: 1.15rem; line-height: 1.3 }
.outlook h2 { font-size: clamp(1.4rem, 3vw, 1.9rem); font-weight: 700; line-height: 1.25 }
dl { display: flex; gap: 1.75rem; margin: 0 }
dt { font-size: 0.78rem; color: var(--muted-foreground) }
dd { margin: 0; color: var(--tone-text); font-weight: 700; white-space: nowrap }
dd b { font-size: clamp(1.6rem, 3vw, 2.3rem); line-height: 1.1; font-variant-numeric: tabular-nums }
