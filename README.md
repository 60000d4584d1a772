# Robotic sample freezer

A TCP server that plays a biobank's automated freezer. SPEC.md says what it's for.
