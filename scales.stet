// The thresholds that firmware can keep in one byte.

// A byte n up to `top_byte` stands for a threshold of base + n × step millivolts.
pub data Scale { base: Int, step: Int } where 0 <= base <= 65_535 and 1 <= step <= 1000

pub const top_byte: u8 = 253
pub const no_threshold_byte: u8 = 254
pub const untested_byte: u8 = 255

pub table ScaleFault | rule: Str {
  base               | "the base must be from 0 to 65,535 mV"
  step               | "the step must be from 1 to 1,000 mV"
}

pub ScaleFault is Shown {
  fn text(self) -> Text { @rule }
}

pub fn Scale.new(base: Int, step: Int) -> Scale fails ScaleFault {
  if not (0 <= base <= 65_535) { fail :base }
  if not (1 <= step <= 1000) { fail :step }
  Scale { base, step }
}

// Returns the lowest byte that stands for at least this threshold. Above the scale there's none,
// and the top byte won't do, since a reader that went on down to that could lose its save.
pub fn Scale.byte_for(self, millivolts: Int) -> u8? {
  if millivolts > @base + Int(top_byte) * @step { return none }
  if millivolts <= @base { return 0 }
  u8((millivolts - @base).ceil_div(@step))
}
