// Public spec functions that have been renamed. They're only here so that callers' claims compile.

part of tables

pub spec fn Table.is_power(self, symbol: [u8], reading: Reading) -> Bool {
  @is_stem_reading(symbol, reading)
}

pub spec fn Table.plain_base(self, symbol: [u8]) -> List<u8>? { @plain_stem_of(symbol) }
