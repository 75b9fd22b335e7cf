.share-row {
  display: grid;
  grid-template-columns: minmax(0, 1fr) auto 10rem auto;
  gap: 0.5rem 1.5rem;
  align-items: center;
  padding-bottom: 1rem;
  border-bottom: 1px dashed var(--border);
}

.work { --gap: 1.25rem }
.picker { flex: 0 1 18rem }

@media (max-width: 48rem) {
  .share-row { grid-template-columns: minmax(0, 1fr) 8rem auto; column-gap: 0.5rem }
  .work { grid-row: 2; grid-column: 1 / -1 }
  .picker { flex-basis: 100% }
}
