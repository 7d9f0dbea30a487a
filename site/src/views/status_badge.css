.status-badge {
  display: inline-flex;
  gap: 0.3em;
  align-items: center;
  padding: 0.15em 0.55em;
  border-radius: 1em;
  background: var(--tone);
  color: #14171c;
  font-size: var(--badge-size, 0.8rem);
  font-weight: 600;
  white-space: nowrap;
}

.status-badge :global(svg) { display: var(--badge-icon, block); width: 1.1em; height: 1.1em }
