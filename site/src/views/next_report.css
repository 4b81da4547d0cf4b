.fallback { padding-block: 0.85rem }
.fallback h2 { font-size: 1rem; text-wrap: pretty }
.fallback p { margin: 0.15rem 0 0; font-size: 0.85rem }
details { margin: 0; padding: 0; border: 0; font-size: 0.85rem }
summary { min-height: 0; padding: 0.4rem 0 }

.hopeless { color: var(--tone-text) }
