# Copper's Days Above Ground

An HTTP service on Postgres that follows ultrapure copper between the surface and an underground
laboratory. SPEC.md describes it.
