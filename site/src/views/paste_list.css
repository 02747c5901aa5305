textarea { min-height: 9rem; max-height: 40vh }
.problems { display: block; max-height: 8rem; overflow-y: auto }
.problems p { margin: 0 }
