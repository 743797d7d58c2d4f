# Strips of a Letter

A cooperative word puzzle, served over TCP. SPEC.md describes it.
