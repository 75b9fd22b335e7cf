/* Fabric is the same color in light and dark mode. */
.colorway-indigo  { --dark: #22345e; --medium: #5879ad; --pale: #d7e0ee; --patch: #d9a441 }
.colorway-madder  { --dark: #86281f; --medium: #c9694f; --pale: #f2dbcb; --patch: #35555c }
.colorway-meadow  { --dark: #2f5238; --medium: #7fa064; --pale: #e2e9cd; --patch: #d67f78 }
.colorway-harvest { --dark: #7a4519; --medium: #d89b33; --pale: #f4e3b8; --patch: #9c3a2e }
.colorway-plum    { --dark: #4e2a50; --medium: #9c6c9c; --pale: #eadbe6; --patch: #a6b062 }
.colorway-slate   { --dark: #30363c; --medium: #828c94; --pale: #dfe1e0; --patch: #dd7b45 }

.sketch { filter: drop-shadow(0 2px 3px rgb(50 30 10 / 0.3)) }
.ground { fill: #fbf6e9 }
.deep { fill: var(--dark) }
.medium { fill: var(--medium) }
.pale { fill: var(--pale) }
.accent { fill: var(--patch) }
.stitches { fill: none; stroke: #fbf6e9; stroke-width: 0.16; stroke-dasharray: 0.7 0.6 }
