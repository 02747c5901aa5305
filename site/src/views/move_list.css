h2 { font-size: 1.3rem; color: var(--move-line) }
ol, p { margin: 0 }
li + li { margin-top: 0.3rem }
