# attendants

Chooses posts from which volunteers see the whole floor of a gallery. See SPEC.md.
