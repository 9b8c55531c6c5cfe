# priorities

A Stet package that truncates the priorities in a controller's configuration to the bits that a chip implements, and flags those that collapse into one. SPEC.md describes it.
