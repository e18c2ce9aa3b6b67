# Parts on Parallel Axes

Draws a catalog of parts as a parallel coordinates chart. SPEC.md says what it's for.
