import priorities { Config, find_fields }

// Each priority field in a configuration, as "path=value".
pub fn listed(config: any Config) -> Text {
  find_fields(config).map(field => "{field.path}={field.value}").join(" ")
}
