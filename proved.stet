// Laws that take more than one call to state. The package's users can't import this file.
import ./priorities { Width, truncate }

pub proof fn order_is_never_reversed(lower: u8, higher: u8, width: Width) {
  require lower < higher

  claim truncate(lower, width) <= truncate(higher, width)
}

// A designer who flashes the truncated record gets just what it says: the chip changes it no more.
pub proof fn a_level_is_stable(priority: u8, width: Width) {
  claim truncate(truncate(priority, width), width) == truncate(priority, width)
}
