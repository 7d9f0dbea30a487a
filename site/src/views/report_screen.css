section { display: grid; grid-template-columns: minmax(0, 1fr); gap: 1.25rem }
section + section { margin-top: 1.5rem; padding-top: 2rem; border-top: 1px solid var(--border) }
.moved-tire small { display: block }

@media screen and (width < 56rem) {
  .moved-tire { grid-column: 2 }
}

@media print {
  section:has(~ .closed-audit):not(.prints-alone), section:has(~ .prints-alone), .prints-alone ~ section {
    display: none;
  }

  section + .closed-audit, section + .prints-alone { margin: 0; padding: 0; border: 0 }
}
