.byline { overflow-wrap: anywhere }
.count { font-weight: 600; font-variant-numeric: tabular-nums; white-space: nowrap }

.theme-name {
  padding: 0.1em 0.4em;
  border-bottom: 2px solid var(--ink);
  border-radius: 4px 4px 0 0;
  background: var(--wash);
  font-weight: 600;
  overflow-wrap: anywhere;
  box-decoration-break: clone;
}
