// Checks a motor controller's settings for a chip that implements three bits of each priority.

import priorities { Priority }

data Uart { baud: u32, priority: Priority }
data Task { name: Str, priority: Priority }
data Controller { overcurrent: Priority, uart: Uart, tasks: List<Task> }

fn main() {
  controller = Controller {
    overcurrent: 0x00,
    uart: Uart { baud: 115_200, priority: 0x48 },
    tasks: [Task { name: "motor", priority: 0x10 }, Task { name: "log", priority: 0xe0 }],
  }

  report = priorities.check(controller, 3)
  for collapse in report.collapses { Console.print("{collapse}") }
  Console.print("The UART's priority becomes 0x{report.truncated.uart.priority.hex(2)}.")
}
