.kinds { display: grid; grid-template-columns: repeat(auto-fit, minmax(min(15rem, 100%), 1fr)); gap: 0.6rem; margin: 0; padding: 0; list-style: none }
.kinds li { display: grid; grid-template: auto 1fr / auto 1fr; gap: 0.3rem 0.5rem; margin: 0; padding: 0.8rem; border-radius: var(--radius); background: var(--plaster); color: var(--primary-text) }
.kinds p { grid-column: span 2; color: var(--foreground) }

h3 { margin: 0; font: 700 1.1rem/1.25 var(--font-heading) }

.keys { display: block; column-width: 14rem; column-gap: 2rem }
