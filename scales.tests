fn byte_on(base: Int, step: Int, millivolts: Int) -> u8? { Scale(base, step).byte_for(millivolts) }

test byte_on {
  3000, 10, 2999        => 0
  3000, 10, 3000        => 0
  3000, 10, 3001        => 1
  3000, 10, 3010        => 1
  3000, 10, 5521        => 253
  3000, 10, 5530        => 253
  3000, 10, 5531        => none
  0, 1, 0               => 0
  0, 1, 254             => none
  0, 1, 256             => none
  65_535, 1000, 318_535 => 253
  65_535, 1000, 318_536 => none
}

test "no threshold is too far from the scale" {
  expect byte_on(65_535, 1, Int.min_value()) == 0 and byte_on(0, 1000, Int.max_value()) is none
}

test "a threshold takes the first byte that stands for enough" (scale: Scale) {
  levels = List.filled_by(254, n => scale.base + n * scale.step)
  for level in levels {
    for millivolts in level - 1..=level + 1 {
      expect scale.byte_for(millivolts).map(byte => Int(byte))
        == levels.find_where(other => other >= millivolts)
    }
  }
}

test "a refusal says which number is wrong" {
  expect Scale(each(Int.min_value(), -1, 65_536, Int.max_value()), each(0, 5)) fails :base
  expect Scale(3000, each(Int.min_value(), 0, 1001, Int.max_value())) fails :step
  expect "{ScaleFault.base}" == "the base must be from 0 to 65,535 mV"
  expect "{ScaleFault.step}" == "the step must be from 1 to 1,000 mV"
}
