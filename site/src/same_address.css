li > div { overflow-wrap: anywhere }
.number { min-width: 5.5rem; text-align: end; white-space: nowrap }
