// Truncates the priorities in a controller's configuration to the bits that a chip implements, and
// flags the distinct priorities that collapse into one.

pub module

must be proved
must only panic explicitly

part parts/truncation, parts/collapses
