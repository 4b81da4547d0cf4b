.ending { display: grid; gap: 0.6rem; padding: 1.5rem 1.25rem; overflow: hidden; border-radius: 16px; background: var(--tone); color: var(--night); font-size: 1.05rem }
h2 { margin: 0; font-size: 2rem; font-weight: 700; line-height: 1.1 }
p { margin: 0 }
blockquote { margin: 0; padding: 0.9rem 1rem; border: 0; border-radius: 10px; background: #fff; color: inherit }

.picture :global(svg) { width: 3.5rem; height: 3.5rem }
.flying { animation: take-off 0.9s ease-out }
@keyframes take-off { from { transform: translate(-6rem, 2rem) } }
