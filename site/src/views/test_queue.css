#queue { padding-top: 0.5rem; border-top: 1px solid var(--border); font-size: 0.85rem; }
h3, p, ol, li { margin: 0; padding: 0; }
h3, p { color: var(--muted-foreground); font-size: 0.8rem; font-weight: 400; }
li { display: flex; align-items: center; gap: 0.6rem; }
b { font-weight: 600; }
small { color: #f3c98b; font-size: 0.78rem; }
button { width: 1.75rem; height: 1.75rem; min-height: 0; margin-left: auto; color: var(--muted-foreground); }
