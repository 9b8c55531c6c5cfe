// Laws that take more than one call to state. The package's users can't import this file.

// The line in priorities.stet doesn't reach this file.
must be proved

import ./priorities {
  BrokenRule, Collapse, Config, Field, Priority, Report, Width, are_grouped, check, find_fields,
  lose_order, truncate,
}

pub proof fn order_is_never_reversed(lower: u8, higher: u8, width: Width) {
  require lower < higher

  claim truncate(lower, width) <= truncate(higher, width)
}

// A designer who flashes the truncated record gets just what it says: the chip changes it no more.
pub proof fn a_level_is_stable(priority: u8, width: Width) {
  claim truncate(truncate(priority, width), width) == truncate(priority, width)
}

// A generic walk is only proved for the types that it's given, so this has one of each shape, and
// each kind of mark. Beside the priorities are bytes that a careless walk could take for one.
pub data Controller {
  name: Text,
  tick: Priority,
  uart: Uart,
  watchdog: Priority?,
  mode: Mode,
  wrapped: Wrapped,
  lists: Lists,
  keyed: Keyed,
}

pub data Uart { baud: u32, level: u8 where it < 0xf0, "priority", stop_bits: u8 }

// Truncation can break the first of these rules.
pub data Task { stack_words: u8, level: u8, boost: u8 }
  where 0 < level < 0x80, "priority", stack_words < 0xf0, boost < 0x80, "priority"

pub type Mode = polled | dma(channel: u8, priority: Priority)
pub type BusPriority = distinct u8 where it < 0xf0, "priority"

pub data Wrapped {
  pair: (u8, Priority),
  boxed: Box<Priority>,
  shared: Frozen<Priority>,
  bus: BusPriority,
}

// An optional, a Box and a Frozen can't have a `where`, so a mark only reaches them from outside.
pub data Lists {
  tasks: List<Task>,
  vectors: [Priority; 2],
  channels: List<u8> where it.size <= 16, "priority",
  slots: List<Box<u8>?> where it.size <= 16, "priority",
  edges: [u8; 2] where it[0] < 0xf0, "priority",
  serial: List<u8>,
}

pub data Keyed {
  reserved: Set<u8> where it.size <= 16, "priority",
  lines: Map<u8, u8> where it.size <= 16, "priority",
  owners: Map<Priority, u8>,
  workers: Map<Text, Task>,
  pins: Set<u8>,
}

// Written out by hand, so that it shares nothing with the walk.
spec fn marked_values(controller: Controller) -> [u8] {
  watchdog: [u8] = if controller.watchdog is some(priority) { [priority] } else { [] }
  dma: [u8] = if controller.mode is :dma(_, priority) { [priority] } else { [] }
  [controller.tick, controller.uart.level]
    + watchdog
    + dma
    + marked_in_wrapped(controller.wrapped)
    + marked_in_lists(controller.lists)
    + marked_in_keyed(controller.keyed)
}

spec fn marked_in_tasks(tasks: [Task]) -> [u8] { tasks.flat_map(task => [task.level, task.boost]) }

spec fn marked_in_wrapped(wrapped: Wrapped) -> [u8] {
  [wrapped.pair.1, wrapped.boxed.value, wrapped.shared.value, u8(wrapped.bus)]
}

spec fn marked_in_lists(lists: Lists) -> [u8] {
  marked_in_tasks(lists.tasks)
    + [lists.vectors[0], lists.vectors[1]]
    + lists.channels
    + lists.slots.flat_map(marked_in_slot)
    + [lists.edges[0], lists.edges[1]]
}

spec fn marked_in_slot(slot: Box<u8>?) -> [u8] {
  if slot is some(boxed) { [boxed.value] } else { [] }
}

spec fn marked_in_keyed(keyed: Keyed) -> [u8] {
  keyed.reserved.keys()
    + keyed.lines.values()
    + keyed.owners.keys()
    + marked_in_tasks(keyed.workers.values())
}

pub fn just_the_marked_fields_are_found(controller: Controller) -> List<Field> {
  claim result.map(field => field.value) == marked_values(controller)

  find_fields(controller)
}

pub fn the_marked_fields_are_truncated(before: Controller, width: Width) -> Controller
    fails BrokenRule {
  claim if succeeds {
    marked_values(result) == marked_values(before).map(value => truncate(value, width))
  }

  after = check(before, width).truncated

  // `check` speaks of what the walk sees, so both records are tied to the hand-written list.
  proof walk_sees_the_marked_fields(before)

  // The same, for the result.
  proof walk_sees_the_marked_fields(after)
  after
}

proof fn walk_sees_the_marked_fields(controller: Controller) {
  claim Config.priority_values(controller, false) == marked_values(controller)
}

pub fn nothing_else_is_changed(before: Controller, width: Width) -> Controller fails BrokenRule {
  claim if succeeds { is_truncated(before, result, width) }

  after = check(before, width).truncated
  proof walk_means_the_same(before, after, width)
  after
}

// `after` is a Controller, so it keeps every rule. The check fails only if there's no such record.
pub fn only_a_broken_rule_fails(before: Controller, after: Controller, width: Width) -> Controller
    fails BrokenRule {
  claim if is_truncated(before, after, width) { succeeds and identical(result, after) }

  proof walk_means_the_same(before, after, width)
  check(before, width).truncated
}

proof fn walk_means_the_same(before: Controller, after: Controller, width: Width) {
  claim Config.truncates_to(before, after, false, width) == is_truncated(before, after, width)
}

// Says what every part of `after` is. It's written out by hand too.
spec fn is_truncated(before: Controller, after: Controller, width: Width) -> Bool {
  after.name == before.name
    and after.tick == truncate(before.tick, width)
    and is_uart_truncated(before.uart, after.uart, width)
    and after.watchdog == before.watchdog.map(level => truncate(level, width))
    and is_mode_truncated(before.mode, after.mode, width)
    and is_wrapped_truncated(before.wrapped, after.wrapped, width)
    and are_lists_truncated(before.lists, after.lists, width)
    and is_keyed_truncated(before.keyed, after.keyed, width)
}

spec fn are_truncated(before: [u8], after: [u8], width: Width) -> Bool {
  after.size == before.size and every i, level in before { after[i] == truncate(level, width) }
}

spec fn is_uart_truncated(before: Uart, after: Uart, width: Width) -> Bool {
  after.baud == before.baud
    and after.level == truncate(before.level, width)
    and after.stop_bits == before.stop_bits
}

spec fn are_tasks_truncated(before: [Task], after: [Task], width: Width) -> Bool {
  after.size == before.size and every i, task in before {
    after[i].stack_words == task.stack_words
      and after[i].level == truncate(task.level, width)
      and after[i].boost == truncate(task.boost, width)
  }
}

spec fn is_mode_truncated(before: Mode, after: Mode, width: Width) -> Bool {
  match before {
    :polled => after is :polled
    :dma(channel, priority) =>
      after is :dma(kept, level) and kept == channel and level == truncate(priority, width)
  }
}

spec fn is_wrapped_truncated(before: Wrapped, after: Wrapped, width: Width) -> Bool {
  after.pair.0 == before.pair.0
    and are_truncated(marked_in_wrapped(before), marked_in_wrapped(after), width)
}

spec fn are_lists_truncated(before: Lists, after: Lists, width: Width) -> Bool {
  are_tasks_truncated(before.tasks, after.tasks, width)
    and are_truncated(before.vectors, after.vectors, width)
    and are_truncated(before.channels, after.channels, width)
    and are_truncated(before.edges, after.edges, width)
    and after.serial == before.serial
    and after.slots.size == before.slots.size
    and every i, slot in before.slots {
      are_truncated(marked_in_slot(slot), marked_in_slot(after.slots[i]), width)
    }
}

spec fn is_keyed_truncated(before: Keyed, after: Keyed, width: Width) -> Bool {
  are_truncated(before.reserved.keys(), after.reserved.keys(), width)
    and after.lines.keys() == before.lines.keys()
    and are_truncated(before.lines.values(), after.lines.values(), width)
    and are_truncated(before.owners.keys(), after.owners.keys(), width)
    and after.owners.values() == before.owners.values()
    and after.workers.keys() == before.workers.keys()
    and are_tasks_truncated(before.workers.values(), after.workers.values(), width)
    and after.pins.keys() == before.pins.keys()
}

// The harm that the package is for: two priorities end up out of their order, and nobody is told.
pub fn no_order_is_lost_silently(before: Controller, width: Width) -> Report<Controller>
    fails BrokenRule {
  claim if succeeds {
    is_order_kept_or_flagged(
      marked_values(before),
      marked_values(result.truncated),
      result.collapses,
    )
  }

  report = check(before, width)
  proof walk_sees_the_marked_fields(before)
  proof groups_cover_the_lost_order(
    find_fields(before),
    marked_values(before),
    marked_values(report.truncated),
    report.collapses,
    width,
  )
  report
}

// Nor does a broken rule hide that. There's no truncated record then, so this goes by the levels.
pub fn a_failure_hides_no_lost_order(before: Controller, width: Width) -> Report<Controller>
    fails BrokenRule {
  spec levels = marked_values(before).map(value => truncate(value, width))

  claim if fails broken {
    is_order_kept_or_flagged(marked_values(before), levels, broken.collapses)
  }

  proof walk_sees_the_marked_fields(before)
  check(before, width) catch broken {
    proof groups_cover_the_lost_order(
      find_fields(before),
      marked_values(before),
      levels,
      broken.collapses,
      width,
    )
    fail broken
  }
}

spec fn is_order_kept_or_flagged(before: [u8], after: [u8], collapses: [Collapse]) -> Bool {
  after.size == before.size and every i, low in before {
    every j, high in before {
      if low < high { after[i] < after[j] or are_flagged(collapses, low, high) }
    }
  }
}

spec fn are_flagged(collapses: [Collapse], low: u8, high: u8) -> Bool {
  any group in collapses {
    group.priorities.any(priority => priority.value == low)
      and group.priorities.any(priority => priority.value == high)
  }
}

proof fn groups_cover_the_lost_order(
  fields: [Field],
  before: [u8],
  after: [u8],
  collapses: [Collapse],
  width: Width,
) {
  require before == fields.map(field => field.value), are_truncated(before, after, width)
  require every a in fields {
    every b in fields { are_grouped(collapses, a, b) == lose_order(a, b, width) }
  }

  claim is_order_kept_or_flagged(before, after, collapses)
}

pub fn full_width_changes_nothing(controller: Controller) -> Report<Controller> fails BrokenRule {
  claim succeeds and result.truncated == controller and result.collapses.is_empty()

  check(controller, 8)
}

pub data Link { receive: Priority where it > 0, send: Priority } where receive < send

// The same as `only_a_broken_rule_fails`, with the rules spelled out.
pub fn a_link_fails_just_when_it_breaks(link: Link, width: Width) -> Link fails BrokenRule {
  spec receive = truncate(link.receive, width)
  spec send = truncate(link.send, width)

  claim succeeds == (0 < receive < send)
  claim if succeeds { result.receive == receive and result.send == send }
  claim if fails broken {
    broken.path == if receive == 0 { "receive" } else { "" }
  }

  claim if fails broken {
    broken.rule == if receive == 0 { "it > 0" } else { "receive < send" }
  }

  check(link, width).truncated
}
