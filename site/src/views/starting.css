.banner {
  display: flex;
  flex-wrap: wrap;
  gap: 0.6rem 2rem;
  align-items: center;
  padding: 0.75rem 1rem;
  border-radius: var(--radius);
  background: var(--selected);
}

.banner p { flex: 1 1 26rem }
.banner :global(button) { border: 1px solid var(--border); background: var(--card) }
.empty { gap: 0.75rem }
.empty .row { justify-content: center }
