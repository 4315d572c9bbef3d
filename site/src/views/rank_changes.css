.link { color: inherit; text-decoration-color: var(--input); white-space: nowrap }
