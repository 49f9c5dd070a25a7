.facts { display: flex; flex-wrap: wrap; gap: .25rem 1.25rem; margin: .5rem 0 0; padding: 0; list-style: none }
.facts li { display: flex; align-items: center; gap: .4rem; margin: 0 }
.section-body { --gap: 1.5rem; padding: 0 }
