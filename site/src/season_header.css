p { overflow-wrap: anywhere }

.plaque {
  display: flex;
  gap: 0.75rem;
  align-items: center;
  padding: 0.5rem 1.1rem;
  border: 1px solid #a87c1f;
  border-radius: 0.4rem;
  background: linear-gradient(160deg, #f6dc95, var(--brass));
  color: #33250a;
  font-size: 1.1rem;
  line-height: 1.25;
}

.plaque :global(svg) { flex: none; width: 1.7rem; height: 1.7rem }
small { display: block; color: inherit; font-size: 0.8rem }
