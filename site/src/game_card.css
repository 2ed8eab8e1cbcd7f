a { display: grid; padding: 0.6rem 0.9rem; border-width: 0.35rem; text-decoration: none; overflow-wrap: anywhere }
a:hover { border-color: var(--brass) }
p { display: flex; gap: 1rem; margin: 0; justify-content: space-between; align-items: baseline }
span { font: 600 1.1rem var(--font-heading) }
b { flex: none; font-size: 1.6rem; line-height: 1.25 }
.lit { color: var(--brass) }
small { margin-top: 0.25rem; color: var(--faded-chalk) }
