# nearmiss
Boolean search with partial credit. SPEC.md says what it's for.
