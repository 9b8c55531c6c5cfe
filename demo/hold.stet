// Spreads a board's priorities around its radio's, and then tries two lists that fail.

import priorities { Priority }

data Uart { receive: Priority, send: Priority }
data Board { timer: Priority, uart: Uart, radio: Priority, tick: Priority }

fn show(board: Board, held: [Str]) {
  result = priorities.spread_around(board, 4, held) catch failure {
    Console.print("{failure}")
    return
  }

  for move in result.moves { Console.print("{move}") }
  Console.print("The radio's priority is 0x{result.spread.radio.hex(2)}.")
}

fn main() {
  board = Board { timer: 0x40, uart: Uart { receive: 0x50, send: 0x58 }, radio: 0x60, tick: 0xff }
  show(board, ["radio"])
  show(board, ["uart.receive", "uart.send"])
  show(board, ["uart"])
}
