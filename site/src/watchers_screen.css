.list li { align-items: center; gap: .75rem; min-height: 3.5rem; padding-block: .5rem }
.member { overflow-wrap: anywhere }
