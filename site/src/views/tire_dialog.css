.fields {
  display: grid;
  grid-template-columns: repeat(auto-fill, minmax(11rem, 1fr));
  gap: 0.9rem;
  align-items: start;
}

.starts-row { grid-column-start: 1 }
.whole-row { grid-column: 1 / -1; margin: 0 }
.remove { margin-inline-end: auto }
