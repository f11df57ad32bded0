header { column-gap: 1rem }
.overview { display: grid; grid-template-columns: minmax(0, 1fr) 20rem; gap: 1.25rem; align-items: start }

@media (max-width: 52rem) {
  .overview { grid-template-columns: minmax(0, 1fr) }
}
