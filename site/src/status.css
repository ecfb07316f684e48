.note { margin: 0.2rem 0 0; white-space: pre-wrap; overflow-wrap: anywhere }
.decision .note { color: var(--foreground) }
