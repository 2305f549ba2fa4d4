button { padding-block: 0.4rem; font-size: 1.05rem; text-align: start }
button:hover { text-decoration: underline }
