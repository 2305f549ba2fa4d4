.repeats { margin-block: -0.5rem; padding-inline: 0.25rem }
.passed { color: var(--primary-text); font-size: 0.875rem; font-weight: 600 }
