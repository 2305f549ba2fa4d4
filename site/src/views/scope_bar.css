.scope { --gap: 0.6rem 1rem }
label { flex: 1 1 9rem; grid-template-columns: minmax(0, 1fr); min-width: 0; max-width: 24rem }
select { width: 100%; text-overflow: ellipsis }
