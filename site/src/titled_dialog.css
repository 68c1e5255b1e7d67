.titled { width: 42rem; max-width: calc(100vw - 1rem); max-height: calc(100dvh - 1.5rem) }
.roomy { width: 58rem }
header { display: flex; flex-wrap: nowrap; align-items: center; justify-content: space-between; margin-bottom: 0.75rem }
h2 { font-size: 1.5rem }
