.heading { flex: 1 1 20rem; min-width: 0 }
.back { display: inline-flex; align-items: center; gap: .3rem; margin-bottom: .35rem; font-size: .85rem; text-decoration: none }
h1 { margin: 0 }
.facts { display: flex; flex-wrap: wrap; gap: .25rem 1.25rem; margin: .5rem 0 0; padding: 0; list-style: none }
.facts li { display: flex; align-items: center; gap: .4rem; margin: 0 }
.section-body { --gap: 1.5rem; padding: 0 }
