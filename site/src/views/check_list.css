.checks { height: 100%; overflow: auto; }
ul, li { margin: 0; padding: 0; list-style: none; }

.check {
  display: grid;
  grid-template-columns: auto minmax(0, 1fr);
  align-items: center;
  gap: 0.1rem 0.7rem;
  width: 100%;
  padding: 0.55rem 1rem;
  border-bottom: 1px solid var(--border);
  border-radius: 0;
  outline-offset: -2px;
  text-align: start;
  white-space: normal;
}

.check:hover { background: var(--muted); }
.problem { color: var(--rush); }
.caution { color: var(--muted-foreground); }
.message { color: var(--foreground); }

small {
  grid-column: 2;
  overflow: hidden;
  color: var(--muted-foreground);
  font-family: var(--font-script);
  text-overflow: ellipsis;
  white-space: nowrap;
}

.all-clear {
  display: flex;
  align-items: center;
  justify-content: center;
  gap: 0.5rem;
  padding: 2.5rem 1rem;
  color: var(--success);
}
