import priorities { Priority, check }
import ./helpers { listed }

data Dma { channel: u8, priority: Priority }

type Mode =
  | polled
  | interrupt(Priority)
  | dma(Dma)
  | duplex(receive: Priority, send: Priority)
  | timed(u8, Priority)

data Port { mode: Mode }

fn listed_in(mode: Mode) -> Text { listed(Port { mode }) }

test listed_in {
  :polled                               => ""
  :interrupt(1)                         => "mode.interrupt=1"
  :dma(Dma { channel: 1, priority: 2 }) => "mode.dma.priority=2"
  :duplex(1, 2)                         => "mode.duplex.receive=1 mode.duplex.send=2"
  :timed(1, 2)                          => "mode.timed.1=2"
}

fn at_four_bits(mode: Mode) -> Mode { check(Port { mode }, 4).truncated.mode }

test at_four_bits {
  :polled                                     => :polled
  :interrupt(0x11)                            => :interrupt(0x10)
  :dma(Dma { channel: 0x11, priority: 0x22 }) => :dma(Dma { channel: 0x11, priority: 0x20 })
  :duplex(0x11, 0x22)                         => :duplex(0x10, 0x20)
  :timed(0x11, 0x22)                          => :timed(0x11, 0x20)
}
