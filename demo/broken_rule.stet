// Checks a board whose own rules need an order that a chip with four bits loses.

import priorities { Priority }

data Link { receive: Priority, send: Priority } where receive < send
data Board { overcurrent: Priority, pwm: Priority, uart: Link }

fn main() -> u8 {
  board = Board { overcurrent: 0x00, pwm: 0x08, uart: Link { receive: 0x40, send: 0x48 } }
  _ = priorities.check(board, 4) catch broken {
    Console.print("{broken}")
    return 1
  }

  0
}
