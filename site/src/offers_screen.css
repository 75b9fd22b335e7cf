.cards { display: grid; grid-template-columns: repeat(auto-fill, minmax(min(30rem, 100%), 1fr)); gap: 1rem }
a.card { height: 100%; color: inherit; text-decoration: none }
a.card:hover { border-color: var(--primary) }
.heading { justify-content: space-between }
h3 { font-size: 1.25rem; overflow-wrap: anywhere }
