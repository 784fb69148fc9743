.verdict {
  --tone: var(--muted-foreground);
  display: flex;
  flex: none;
  flex-direction: column;
  justify-content: space-between;
  gap: 0.4rem;
  min-height: 8.6rem;
  padding: 0.8rem 1rem;
  border: 1px solid var(--rule);
  border-radius: var(--radius);
  background: color-mix(in srgb, var(--tone) 6%, var(--paper));
}

.is-found { --tone: var(--right) }
.is-partial, .is-known { --tone: var(--gold) }
.is-wrong { --tone: var(--wrong) }

h3 { display: flex; justify-content: space-between; gap: 0.5rem; margin: 0; color: var(--tone); font: 700 1.15rem/1.3 var(--font-heading) }
p { margin: 0.2rem 0 0; line-height: 1.4 }

label { display: flex; align-items: center; gap: 0.75rem; color: var(--muted-foreground); font-size: 0.85rem; font-weight: 400; white-space: nowrap }
input { flex: 1; min-width: 0 }
