// Truncates the priorities in a controller's configuration to the bits that a chip implements, and
// flags the distinct priorities that collapse into one.

pub module

must be proved
must only panic explicitly

import type_parts { Rule }

part parts/truncation, parts/collapses, parts/marks, parts/walk

// Returns every priority field in a configuration, in the order of their declarations.
pub fn find_fields<T: Config>(config: T) -> List<Field> {
  claim values_of(result) == config.priority_values(false)

  var found = List<Field>()
  config.collect("", false, edit found)
  found
}
