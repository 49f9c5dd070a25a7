.sighting-fields { display: grid; grid-template-columns: minmax(0, 1fr) 8.5rem; gap: .75rem 1rem; align-items: start }
.species-field { display: grid; gap: 5px }

@media (min-width: 48rem) {
  .report-form .sighting-fields { grid-template-columns: minmax(0, 3fr) 8.5rem minmax(0, 2fr) 8.5rem }
}
