.made-tools { --gap: 0.5rem; row-gap: 0.25rem; }
.made-tools small { flex: 1 1 8rem; max-width: max-content; line-height: 1; }
