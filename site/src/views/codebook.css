section { --gap: 0.75rem }

ul {
  display: grid;
  gap: 2px;
  margin: 0 -0.5rem;
  padding: 2px;
  list-style: none;
}

li {
  position: relative;
  display: flex;
  gap: 0.4rem;
  align-items: center;
  margin: 0;
  padding-inline-end: 0.3rem;
  border-radius: var(--radius);
}

li:has(.theme:enabled:hover) { background: var(--muted) }
li:has(.theme.mentioned:enabled) { background: var(--wash) }

.theme {
  display: flex;
  flex: 1;
  gap: 0.65rem;
  align-items: center;
  justify-content: start;
  min-width: 0;
  padding: 0.4rem;
  opacity: 1;
  text-align: start;
}

.key {
  display: grid;
  flex: none;
  place-items: center;
  width: 1.6rem;
  height: 1.6rem;
  border: 1px solid var(--ink);
  border-bottom-width: 3px;
  border-radius: 6px;
  background: var(--wash);
  font-size: 0.8rem;
  font-weight: 600;
}

.name { display: grid; font-weight: 600; overflow-wrap: anywhere }
.name small { color: var(--muted-foreground); font-size: 0.75rem; font-weight: 400 }
