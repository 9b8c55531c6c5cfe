import priorities { BrokenRule, Priority, check }
import ./helpers { listed }

data Task { name: Str, priority: Priority }
data Kernel { tasks: List<Task>, vectors: [[Priority; 2]; 2], idle: Task?, serial: [u8; 2] }

const kernel = Kernel {
  tasks: [Task { name: "motor", priority: 17 }, Task { name: "log", priority: 33 }],
  vectors: [[49, 65], [81, 97]],
  idle: Task { name: "idle", priority: 113 },
  serial: [0xab, 0xcd],
}

test "items go by their positions, and an optional adds nothing to a path" {
  expect listed(kernel)
    == "tasks[0].priority=17 tasks[1].priority=33 vectors[0][0]=49 "
      + "vectors[0][1]=65 vectors[1][0]=81 vectors[1][1]=97 idle.priority=113"
}

test "each item is truncated in its place" {
  expect check(kernel, 4).truncated == Kernel {
    tasks: [Task { name: "motor", priority: 16 }, Task { name: "log", priority: 32 }],
    vectors: [[48, 64], [80, 96]],
    idle: Task { name: "idle", priority: 112 },
    serial: [0xab, 0xcd],
  }
}

data Unused { tasks: List<Task> = [], vectors: [Priority; 0] = [], idle: Priority? = none }

test "what's empty has no priorities, and stays empty" {
  expect listed(Unused {}) == ""
  expect check(Unused {}, 2).truncated == Unused {}
}

data Channels { levels: List<u8> where it.size <= 4, "priority" }

test "a mark on a list is on each of its items" {
  expect listed(Channels { levels: [17, 18] }) == "levels[0]=17 levels[1]=18"
  expect check(Channels { levels: [17, 18] }, 4).truncated == Channels { levels: [16, 16] }
}

type Nonzero = Priority where it > 0
data Queue { levels: List<Nonzero> }

test "an item that breaks its rule is named" {
  expect check(Queue { levels: [0x80, 0x01] }, 4) fails BrokenRule {
    path: "levels[1]",
    rule: "it > 0",
    ..,
  }
}

data Bus { priority: Priority, children: List<Bus> = [] }

test "a section may hold sections of its own type" {
  tree = Bus { priority: 1, children: [Bus { priority: 2, children: [Bus { priority: 3 }] }] }
  expect listed(tree) == "priority=1 children[0].priority=2 children[0].children[0].priority=3"
  expect check(tree, 7).truncated.children[0].children[0].priority == 2
}
