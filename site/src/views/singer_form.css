h2 { font-size: 1.2rem; overflow-wrap: anywhere }
.pair { display: grid; grid-template-columns: minmax(0, 1fr) minmax(0, 1fr); gap: 0.75rem }
.pair label { margin: 0 }
