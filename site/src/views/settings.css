section { display: grid; gap: 0.5rem }
section + section { border-top: 1px solid var(--border); padding-top: 1rem }
h2 { font-size: 1.1rem }

.setting { display: flex; flex-wrap: wrap; align-items: center; justify-content: space-between; font-weight: 400 }
.slider input { flex-basis: 100%; margin: 0 }
.amount, output { font-variant-numeric: tabular-nums }

.stepper { display: flex; align-items: center }
.stepper output { width: 2.25rem; text-align: center; font-weight: 600 }
