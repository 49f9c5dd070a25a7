.not-counted { --gap: .5rem; max-width: 35rem; margin-top: .5rem }
.not-counted :global(td.wrap) { overflow-wrap: anywhere }
