.findings { --gap: 1.25rem }
h1 { font-size: 2rem }
