header { display: flex; flex-wrap: wrap; align-items: baseline; justify-content: space-between }
footer { margin-top: 1.25rem }
h3 { margin: 1.1rem 0 0.3rem; font-size: 0.92rem; font-weight: 700 }
p { display: flex; justify-content: space-between; margin: 0.55rem 0 0.2rem; color: var(--muted-foreground); font-size: 0.82rem }
b { color: var(--tone-text) }

.bar { position: relative; display: flex; height: 14px; background: var(--ground) }
.bar span, .key { background: #8c9bb3 }
.bar span { box-shadow: inset -1px 0 var(--surface) }
.bar .waiting, .key.waiting { background: var(--sign) }
.key { display: inline-block; width: 0.65rem; height: 0.65rem; margin: 0 0.3rem 0 0.8rem; border-radius: 2px }

.closed {
  position: absolute;
  inset: -3px 0 -3px auto;
  border-left: 2px solid #e5394f;
  background: repeating-linear-gradient(135deg, #e5394f55 0 2px, #e5394f14 2px 7px);
}
