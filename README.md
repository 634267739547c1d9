# The Question Nobody Asked

A chat relay for research on how people explain themselves. SPEC.md describes it.
