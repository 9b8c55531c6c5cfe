import priorities { Config, Spread, Width, find_fields, spread, spread_around }

// Each priority field in a configuration, as "path=value".
pub fn listed(config: any Config) -> Text {
  find_fields(config).map(field => "{field.path}={field.value}").join(" ")
}

// What spreading comes to: the priorities and then each move on a line, or the failure.
pub fn spread_out(config: any Config, width: Width) -> Text {
  described(spread(config, width) catch failure { return "{failure}" })
}

// The same, with some fields held.
pub fn holding(config: any Config, width: Width, paths: [Str]) -> Text {
  described(spread_around(config, width, paths) catch failure { return "{failure}" })
}

fn described<T: Config>(result: Spread<T>) -> Text {
  var lines = find_fields(result.spread).map(field => "0x{field.value.hex(2)}").join(" ")
  for move in result.moves { lines.add("\n{move}") }
  lines
}
