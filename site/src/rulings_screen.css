section { --gap: .75rem }
