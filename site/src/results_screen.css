.headline dt + dd { color: var(--primary-text) }
