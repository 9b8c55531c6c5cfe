// A second module, so that tests/places.tests can have two records of one name.

pub data Uart { level: u8 }
