.receipt { width: 100%; max-width: 40rem; margin-inline: auto }
.terms { display: grid; gap: 0.4rem; margin: 0 }
.terms > div { display: grid; grid-template-columns: 7rem minmax(0, 1fr); gap: 0.75rem }
.terms dt, .terms dd { margin: 0; font-size: inherit; overflow-wrap: anywhere }
.void { white-space: normal }
.balance { text-align: end; font-size: 1.15rem; break-inside: avoid }
.balance p { margin: 0 }

@media print {
  .receipt { max-width: none; padding: 0; border: 0; background: none; box-shadow: none }
  .receipt button { display: none }
}
