# Trajectory in Time Slices

Computes a long spacecraft path by refining its time slices in parallel. SPEC.md has the brief.
