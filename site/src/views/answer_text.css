#answer {
  min-height: 8.6rem;
  outline: none;
  font-size: clamp(1.2rem, 2.2vw, 1.5rem);
  line-height: 1.9;
  cursor: text;
  touch-action: pan-y pinch-zoom;
  -webkit-user-select: none;
  user-select: none;
}

span { position: relative; padding-block: 0.12em }
.tagged { background: var(--wash) }
.clue { font-weight: 700 }
.offered { border-bottom: 3px solid var(--ink); background: var(--wash) }
.selected { background: var(--primary); color: var(--primary-foreground) }

i {
  position: absolute;
  inset: auto 0 calc(-3px - 4px * var(--lane));
  height: 3px;
  background: var(--ink);
  pointer-events: none;
}
