.gallery {
  display: grid;
  grid-template-columns: repeat(auto-fill, minmax(16rem, 1fr));
  gap: 2rem 1.5rem;
  padding: 0;
  list-style: none;
}

.shelf .gallery { grid-template-columns: repeat(auto-fill, minmax(12rem, 1fr)) }
li { margin: 0 }
li a { display: grid; gap: 0.6rem; color: inherit; text-decoration: none }
li a:hover h3 { color: var(--primary-text); text-decoration: underline }
.caption { display: grid; grid-template-columns: minmax(0, 1fr) auto; gap: 0.1rem 0.75rem; align-items: baseline }
.caption h3 { font-size: 1.25rem; overflow-wrap: anywhere }
.caption small { grid-column: 1 / -1 }
