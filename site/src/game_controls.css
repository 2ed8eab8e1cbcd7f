.card { --gap: 0.6rem; outline: none }
h2 { margin: 0 }
p { overflow-wrap: anywhere }
.main { min-height: 3.25rem; font-size: 1.1rem; width: 100% }
.row { justify-content: space-between }
.next-starts { font-size: 1.1rem; font-variant-numeric: tabular-nums }
