form { max-width: none; margin-top: 1rem }
footer { align-items: center }
.problem { margin-inline-end: auto }
.sum { display: grid; grid-template-columns: 1fr; gap: 0.5rem; margin: 0 }
.sum div { display: flex; gap: 1rem; justify-content: space-between }
.sum div:last-child { padding-top: 0.5rem; border-top: 1px solid var(--border); font-weight: 600 }
.sum dt, .sum dd { margin: 0; color: inherit }
