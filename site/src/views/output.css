.output {
  display: grid;
  grid-template: auto minmax(0, 1fr) / minmax(0, 1fr);
  height: 100%;
  container: output / inline-size;
}

header {
  display: flex;
  align-items: center;
  justify-content: space-between;
  padding: 0 0.75rem;
  border-bottom: 1px solid var(--border);
}

header :global([role="tablist"]) { border: 0; box-shadow: none; }
.panel { margin: 0; padding: 0; }
header :global(.export) { --gap: 0.2rem; flex-wrap: nowrap; }
