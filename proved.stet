// Laws that take a concrete type or several calls to state. The package's users can't import this
// file. It has a sample type, two descriptions of it that are written by hand, and then each call's
// laws.

// The line in priorities.stet doesn't reach this file.
must be proved

import ./priorities {
  BrokenBySpread, BrokenRule, Collapse, Config, Crowded, Field, Levels, NoSuchPriority, Priority,
  Report, Spread, TooMany, Width, are_grouped, check, find_fields, is_spread, level_of, lose_order,
  moved, spread, spread_around, truncate,
}

// ## The sample

// A generic walk is only proved for the types that it's given, so this has one of each shape, and
// each kind of mark. Beside the priorities are bytes that a careless walk could take for one.
pub data Controller {
  name: Text,
  tick: Priority,
  uart: Uart,
  watchdog: Priority?,
  mode: Mode,
  wrapped: Wrapped,
  lists: Lists,
  keyed: Keyed,
}

pub data Uart { baud: u32, level: u8 where it < 0xf0, "priority", stop_bits: u8 }

// Truncation can break the first of these rules.
pub data Task { stack_words: u8, level: u8, boost: u8 }
  where 0 < level < 0x80, "priority", stack_words < 0xf0, boost < 0x80, "priority"

pub type Mode = polled | dma(channel: u8, priority: Priority)
pub type BusPriority = distinct u8 where it < 0xf0, "priority"

pub data Wrapped {
  pair: (u8, Priority),
  boxed: Box<Priority>,
  shared: Frozen<Priority>,
  bus: BusPriority,
  wave: Frozen<List<u8>>,
}

// An optional, a Box and a Frozen can't have a `where`, so a mark only reaches them from outside.
pub data Lists {
  tasks: List<Task>,
  vectors: [Priority; 2],
  channels: List<u8> where it.size <= 16, "priority",
  slots: List<Box<u8>?> where it.size <= 16, "priority",
  edges: [u8; 2] where it[0] < 0xf0, "priority",
  serial: List<u8>,
}

pub data Keyed {
  reserved: Set<u8> where it.size <= 16, "priority",
  banned: Set<Priority>,
  lines: Map<u8, u8> where it.size <= 16, "priority",
  owners: Map<Priority, u8>,
  workers: Map<Text, Task>,
  pins: Set<u8>,
}

// ## The first description: which of the sample's values are priorities

// Written out by hand, so that it shares nothing with the walk.
spec fn marked_values(controller: Controller) -> [u8] {
  watchdog: [u8] = if controller.watchdog is some(priority) { [priority] } else { [] }
  dma: [u8] = if controller.mode is :dma(_, priority) { [priority] } else { [] }
  [controller.tick, controller.uart.level]
    + watchdog
    + dma
    + marked_in_wrapped(controller.wrapped)
    + marked_in_lists(controller.lists)
    + marked_in_keyed(controller.keyed)
}

spec fn marked_in_tasks(tasks: [Task]) -> [u8] { tasks.flat_map(task => [task.level, task.boost]) }

spec fn marked_in_wrapped(wrapped: Wrapped) -> [u8] {
  [wrapped.pair.1, wrapped.boxed.value, wrapped.shared.value, u8(wrapped.bus)]
}

spec fn marked_in_lists(lists: Lists) -> [u8] {
  marked_in_tasks(lists.tasks)
    + [lists.vectors[0], lists.vectors[1]]
    + lists.channels
    + lists.slots.flat_map(marked_in_slot)
    + [lists.edges[0], lists.edges[1]]
}

spec fn marked_in_slot(slot: Box<u8>?) -> [u8] {
  if slot is some(boxed) { [boxed.value] } else { [] }
}

spec fn marked_in_keyed(keyed: Keyed) -> [u8] {
  keyed.reserved.keys()
    + keyed.banned.keys()
    + keyed.lines.values()
    + keyed.owners.keys()
    + marked_in_tasks(keyed.workers.values())
}

// ## The second description: what rewriting the sample does

// Says what every part of `after` is. It's written out by hand too.
spec fn is_rewritten(before: Controller, after: Controller, levels: Levels) -> Bool {
  after.name == before.name
    and after.tick == level_of(before.tick, levels)
    and is_uart_rewritten(before.uart, after.uart, levels)
    and after.watchdog == before.watchdog.map(level => level_of(level, levels))
    and is_mode_rewritten(before.mode, after.mode, levels)
    and is_wrapped_rewritten(before.wrapped, after.wrapped, levels)
    and are_lists_rewritten(before.lists, after.lists, levels)
    and is_keyed_rewritten(before.keyed, after.keyed, levels)
}

spec fn are_rewritten(before: [u8], after: [u8], levels: Levels) -> Bool {
  after.size == before.size and every i, level in before { after[i] == level_of(level, levels) }
}

spec fn is_uart_rewritten(before: Uart, after: Uart, levels: Levels) -> Bool {
  after.baud == before.baud
    and after.level == level_of(before.level, levels)
    and after.stop_bits == before.stop_bits
}

spec fn are_tasks_rewritten(before: [Task], after: [Task], levels: Levels) -> Bool {
  after.size == before.size and every i, task in before {
    after[i].stack_words == task.stack_words
      and after[i].level == level_of(task.level, levels)
      and after[i].boost == level_of(task.boost, levels)
  }
}

spec fn is_mode_rewritten(before: Mode, after: Mode, levels: Levels) -> Bool {
  match before {
    :polled => after is :polled
    :dma(channel, priority) =>
      after is :dma(kept, level) and kept == channel and level == level_of(priority, levels)
  }
}

spec fn is_wrapped_rewritten(before: Wrapped, after: Wrapped, levels: Levels) -> Bool {
  after.pair.0 == before.pair.0
    and after.wave == before.wave
    and are_rewritten(marked_in_wrapped(before), marked_in_wrapped(after), levels)
}

spec fn are_lists_rewritten(before: Lists, after: Lists, levels: Levels) -> Bool {
  are_tasks_rewritten(before.tasks, after.tasks, levels)
    and are_rewritten(before.vectors, after.vectors, levels)
    and are_rewritten(before.channels, after.channels, levels)
    and are_rewritten(before.edges, after.edges, levels)
    and after.serial == before.serial
    and after.slots.size == before.slots.size
    and every i, slot in before.slots {
      are_rewritten(marked_in_slot(slot), marked_in_slot(after.slots[i]), levels)
    }
}

spec fn is_keyed_rewritten(before: Keyed, after: Keyed, levels: Levels) -> Bool {
  are_rewritten(before.reserved.keys(), after.reserved.keys(), levels)
    and are_rewritten(before.banned.keys(), after.banned.keys(), levels)
    and after.lines.keys() == before.lines.keys()
    and are_rewritten(before.lines.values(), after.lines.values(), levels)
    and are_rewritten(before.owners.keys(), after.owners.keys(), levels)
    and after.owners.values() == before.owners.values()
    and after.workers.keys() == before.workers.keys()
    and are_tasks_rewritten(before.workers.values(), after.workers.values(), levels)
    and after.pins.keys() == before.pins.keys()
}

// ## The walk agrees with both descriptions

proof fn walk_sees_the_marked_fields(controller: Controller) {
  claim Config.priority_values(controller, false) == marked_values(controller)
}

proof fn walk_means_the_same(before: Controller, after: Controller, levels: Levels) {
  claim Config.rewrites_to(before, after, false, levels) == is_rewritten(before, after, levels)

  maps_go_by_entries()
}

// ## Laws of `truncate`

pub proof fn order_is_never_reversed(lower: u8, higher: u8, width: Width) {
  require lower < higher

  claim truncate(lower, width) <= truncate(higher, width)
}

// A designer who flashes the truncated record gets just what it says: the chip changes it no more.
pub proof fn a_level_is_stable(priority: u8, width: Width) {
  claim truncate(truncate(priority, width), width) == truncate(priority, width)
}

// ## Laws of `find_fields`

pub fn just_the_marked_fields_are_found(controller: Controller) -> List<Field> {
  claim result.map(field => field.value) == marked_values(controller)

  find_fields(controller)
}

// ## Laws of `check`

pub fn the_marked_fields_are_truncated(before: Controller, width: Width) -> Controller
    fails BrokenRule {
  claim if succeeds {
    marked_values(result) == marked_values(before).map(value => truncate(value, width))
  }

  after = check(before, width).truncated

  // `check` speaks of what the walk sees, so both records are tied to the hand-written list.
  proof walk_sees_the_marked_fields(before)

  // The same, for the result.
  proof walk_sees_the_marked_fields(after)
  after
}

pub fn nothing_else_is_changed(before: Controller, width: Width) -> Controller fails BrokenRule {
  claim if succeeds { is_rewritten(before, result, :truncated(width)) }

  after = check(before, width).truncated
  proof walk_means_the_same(before, after, :truncated(width))
  after
}

// `after` is a Controller, so it keeps every rule. The check fails only if there's no such record.
pub fn only_a_broken_rule_fails(before: Controller, after: Controller, width: Width) -> Controller
    fails BrokenRule {
  claim if is_rewritten(before, after, :truncated(width)) { succeeds and identical(result, after) }

  proof walk_means_the_same(before, after, :truncated(width))
  check(before, width).truncated
}

// The harm that the package is for: two priorities end up out of their order, and nobody is told.
pub fn no_order_is_lost_silently(before: Controller, width: Width) -> Report<Controller>
    fails BrokenRule {
  claim if succeeds {
    is_order_kept_or_flagged(
      marked_values(before),
      marked_values(result.truncated),
      result.collapses,
    )
  }

  report = check(before, width)
  proof walk_sees_the_marked_fields(before)
  proof groups_cover_the_lost_order(
    find_fields(before),
    marked_values(before),
    marked_values(report.truncated),
    report.collapses,
    width,
  )
  report
}

// Nor does a broken rule hide that. There's no truncated record then, so this goes by the levels.
pub fn a_failure_hides_no_lost_order(before: Controller, width: Width) -> Report<Controller>
    fails BrokenRule {
  spec truncated = marked_values(before).map(value => truncate(value, width))

  claim if fails broken {
    is_order_kept_or_flagged(marked_values(before), truncated, broken.collapses)
  }

  proof walk_sees_the_marked_fields(before)
  check(before, width) catch broken {
    proof groups_cover_the_lost_order(
      find_fields(before),
      marked_values(before),
      truncated,
      broken.collapses,
      width,
    )
    fail broken
  }
}

spec fn is_order_kept_or_flagged(before: [u8], after: [u8], collapses: [Collapse]) -> Bool {
  after.size == before.size and every i, low in before {
    every j, high in before {
      if low < high { after[i] < after[j] or are_flagged(collapses, low, high) }
    }
  }
}

spec fn are_flagged(collapses: [Collapse], low: u8, high: u8) -> Bool {
  any group in collapses {
    group.priorities.any(priority => priority.value == low)
      and group.priorities.any(priority => priority.value == high)
  }
}

proof fn groups_cover_the_lost_order(
  fields: [Field],
  before: [u8],
  after: [u8],
  collapses: [Collapse],
  width: Width,
) {
  require before == fields.map(field => field.value),
    are_rewritten(before, after, :truncated(width))
  require every a in fields {
    every b in fields { are_grouped(collapses, a, b) == lose_order(a, b, width) }
  }

  claim is_order_kept_or_flagged(before, after, collapses)
}

pub fn full_width_changes_nothing(controller: Controller) -> Report<Controller> fails BrokenRule {
  claim succeeds and result.truncated == controller and result.collapses.is_empty()

  check(controller, 8)
}

pub data Link { receive: Priority where it > 0, send: Priority } where receive < send

// The same as `only_a_broken_rule_fails`, with the rules spelled out.
pub fn a_link_fails_just_when_it_breaks(link: Link, width: Width) -> Link fails BrokenRule {
  spec receive = truncate(link.receive, width)
  spec send = truncate(link.send, width)

  claim succeeds == (0 < receive < send)
  claim if succeeds { result.receive == receive and result.send == send }
  claim if fails broken {
    broken.path == if receive == 0 { "receive" } else { "" }
  }

  claim if fails broken {
    broken.rule == if receive == 0 { "it > 0" } else { "receive < send" }
  }

  check(link, width).truncated
}

// ## Laws of `spread`

// Lower stays lower, equal stays equal, and each priority is where the moves say.
pub fn spreading_keeps_every_order(before: Controller, width: Width) -> Spread<Controller>
    fails TooMany | Crowded | BrokenBySpread {
  claim if succeeds {
    compare_alike(marked_values(before), marked_values(result.spread))
  }

  claim if succeeds {
    marked_values(result.spread)
      == marked_values(before).map(value => moved(value, result.moves, width))
  }

  done = spread(before, width)
  proof walk_sees_the_marked_fields(before)
  done
}

spec fn compare_alike(before: [u8], after: [u8]) -> Bool {
  after.size == before.size and every i, a in before {
    every j, b in before {
      (if a < b { after[i] < after[j] }) and (if a == b { after[i] == after[j] })
    }
  }
}

// The harm that spreading is for: the chip loses an order after all.
pub fn a_spread_passes_the_check(
  before: Controller,
  width: Width,
) -> (Controller, Report<Controller>) fails TooMany | Crowded | BrokenBySpread | BrokenRule {
  claim never fails BrokenRule
  claim if succeeds {
    identical(result.1.truncated, result.0) and result.1.collapses.is_empty()
  }

  after = spread(before, width).spread
  (after, check(after, width))
}

pub fn spreading_changes_nothing_else(before: Controller, width: Width) -> Controller
    fails TooMany | Crowded | BrokenBySpread {
  claim if succeeds {
    any levels: Levels { is_rewritten(before, result, levels) }
  }

  after = spread(before, width).spread
  prove every levels: Levels {
    Config.rewrites_to(before, after, false, levels) == is_rewritten(before, after, levels)
  } by {
    walk_means_the_same(before, after, levels)
  }

  after
}

// `after` is a Controller, so it keeps every bound. If it's spread out too, there's room.
pub fn no_room_means_no_placing(
  before: Controller,
  after: Controller,
  levels: Levels,
  width: Width,
) -> Controller fails TooMany | Crowded | BrokenBySpread {
  spec placing = marked_values(before).map(value => level_of(value, levels))

  claim if is_rewritten(before, after, levels)
      and compare_alike(marked_values(before), placing)
      and placing.all(level => truncate(level, width) == level) {
    succeeds or fails BrokenBySpread
  }

  proof walk_sees_the_marked_fields(before)
  proof walk_means_the_same(before, after, levels)
  spread(before, width).spread
}

// So there's always a narrowest width for a failure to name.
pub fn full_width_has_room(controller: Controller) -> Controller
    fails TooMany | Crowded | BrokenBySpread {
  claim succeeds or fails BrokenBySpread

  no_room_means_no_placing(controller, controller, :truncated(8), 8)
}

// ## Laws of `spread_around`

// Each field at one of the paths is just where truncation puts it, and still no order is lost.
pub fn held_fields_are_only_truncated(before: Controller, width: Width, paths: [Str]) -> Controller
    fails NoSuchPriority | TooMany | Crowded | BrokenBySpread {
  claim if succeeds {
    every i, field in find_fields(before) {
      if paths.has(field.path) {
        marked_values(result)[i] == truncate(marked_values(before)[i], width)
      }
    }
  }

  claim if succeeds { compare_alike(marked_values(before), marked_values(result)) }

  after = spread_around(before, width, paths).spread
  proof walk_sees_the_marked_fields(before)
  after
}

// The harm that holding could do: it keeps two fields where the chip can't tell them apart.
pub fn holding_passes_the_check(
  before: Controller,
  width: Width,
  paths: [Str],
) -> (Controller, Report<Controller>)
    fails NoSuchPriority | TooMany | Crowded | BrokenBySpread | BrokenRule {
  claim never fails BrokenRule
  claim if succeeds {
    identical(result.1.truncated, result.0) and result.1.collapses.is_empty()
  }

  after = spread_around(before, width, paths).spread
  (after, check(after, width))
}

// Holding leaves a narrowest width to name too, since eight bits truncate nothing.
pub fn full_width_has_room_around(controller: Controller, paths: [Str]) -> Controller
    fails NoSuchPriority | TooMany | Crowded | BrokenBySpread {
  claim succeeds or fails NoSuchPriority or fails BrokenBySpread

  proof walk_means_the_same(controller, controller, :truncated(8))
  spread_around(controller, 8, paths).spread
}

// It has the same record and moves, or the same failure.
pub fn holding_nothing_is_spreading(controller: Controller, width: Width) -> Spread<Controller>
    fails NoSuchPriority | TooMany | Crowded | BrokenBySpread {
  claim same as just_spread

  spread_around(controller, width, [])
}

fn just_spread(controller: Controller, width: Width) -> Spread<Controller>
    fails NoSuchPriority | TooMany | Crowded | BrokenBySpread {
  spread(controller, width)
}
