dl { display: grid; grid-template-columns: repeat(auto-fit, minmax(14rem, 1fr)); gap: 1rem 1.5rem; margin: 0.75rem 0 0; }
dt { color: var(--foreground); font-weight: 600; }
dd { margin: 0.15rem 0 0; color: var(--muted-foreground); }
