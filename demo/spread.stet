// Spreads a motor board's priorities out for a chip with four bits, and then tries one with two.

import priorities { Priority, Width }

data Link { receive: Priority, send: Priority } where receive < send
data Board { overcurrent: Priority where it == 0x00, pwm: Priority, uart: Link, tick: Priority }

fn show(board: Board, width: Width) {
  result = priorities.spread(board, width) catch failure {
    Console.print("{failure}")
    return
  }

  for move in result.moves { Console.print("{move}") }
  Console.print("The tick's priority becomes 0x{result.spread.tick.hex(2)}.")
}

fn main() {
  uart = Link { receive: 0x40, send: 0x48 }
  board = Board { overcurrent: 0x00, pwm: 0x08, uart, tick: 0xff }
  show(board, 4)
  show(board, 2)
}
