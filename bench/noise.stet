// Times the demo's study with its curve as a logger would give it, and fails if noise makes either
// call more than twice as slow. It takes a number of batteries, and then any numbers of points.
import pageturn { CurvePoint, Study }
import ../demo/fleet

fn main() -> u8 {
  args = Env.args()
  numbers = args.filter_map(arg => Size.of(try arg.to_int()))
  if numbers.size != args.size or numbers.size < 2 or numbers[1..].any(points => points < 2) {
    Log.line("usage: noise NUMBER-OF-BATTERIES NUMBER-OF-POINTS...")
    return 2
  }

  var too_slow = 0
  for (name, study) in studies(numbers[0]) {
    too_slow += numbers[1..].count(points => not bears_noise(name, study, points))
  }

  if too_slow == 0 { return 0 }
  Log.line("noise made a call over twice as slow in {too_slow} of those")
  1
}

fn studies(size: Size) -> List<(Text, Study)> {
  with_errors = fleet.study(size)
  var exact = copy with_errors
  for edit reader in exact.readers {
    (reader.gauge_error_millivolts, reader.thermometer_error_celsius) = (0, 0)
  }

  // These two keep a reader in doubt for more of its run.
  var slow_to_recover = copy exact, peaked = copy exact
  slow_to_recover.cells[0].recovery = 300s
  for (percent, milliohms) in [(91.0, 150.0), (90.0, 520.0), (89.0, 150.0)] {
    point = point_at(exact.cells[0].curve, percent)
    peaked.cells[0].curve.push(CurvePoint { ..point, milliohms })
  }

  peaked.cells[0].curve.sort_by(point => point.percent)
  [
    ("The demo's curve", exact),
    ("The same with sensors' errors", with_errors),
    ("A cell that's slow to recover", slow_to_recover),
    ("A curve with a peak", peaked),
  ]
}

// Redraws the study's curve at this many points, without noise on their resistances and with 1%.
// Returns whether the noise at most doubles each call's time.
fn bears_noise(name: Str, study: Study, points: Int) -> Bool {
  (smooth, noisy) = (redrawn(study, points, 0.0), redrawn(study, points, 0.01))

  // Other work on the machine can only add to a time, so the best of several rounds counts.
  var without = timed(smooth), with_noise = timed(noisy)
  for _ in 0..20 {
    (without, with_noise) = (without.best(timed(smooth)), with_noise.best(timed(noisy)))
    if with_noise.is_within_twice(without) { break }
  }

  Console.print("{name} at {points} points took {without}, and with noise {with_noise}")
  with_noise.is_within_twice(without)
}

fn redrawn(take study: Study, points: Int, noise: F64) -> Study {
  curve = study.cells[0].curve
  study.cells[0].curve = List.filled_by(points, i => {
    point = point_at(curve, 100.0 * F64(i) / F64(points - 1))
    CurvePoint { ..point, milliohms: point.milliohms * (1.0 + noise * F64(i * i).sin()) }
  })

  study
}

fn point_at(curve: [CurvePoint], percent: F64) -> CurvePoint {
  below = curve[1..].partition_point(point => point.percent < percent)
  (low, high) = (curve[below], curve[below + 1])
  share = (percent - low.percent) / (high.percent - low.percent)
  millivolts = F64(low.millivolts) + F64(high.millivolts - low.millivolts) * share
  CurvePoint {
    percent,
    millivolts: u16(millivolts.round().to_int() else panic("the curve is finite")),
    milliohms: low.milliohms + (high.milliohms - low.milliohms) * share,
  }
}

data Times { unconfirmed: Duration, confirmed: Duration }

Times is Shown {
  fn text(self) -> Text {
    "{@unconfirmed.ms()} ms unconfirmed and {@confirmed.ms()} ms confirmed"
  }
}

fn timed(study: Study) -> Times {
  start = Clock.monotonic()
  _ = pageturn.unconfirmed_table(study, fleet.grid())
  between = Clock.monotonic()
  _ = pageturn.shutdown_table(study, fleet.grid())
  Times { unconfirmed: between - start, confirmed: Clock.monotonic() - between }
}

fn Times.best(self, other: Times) -> Times {
  Times {
    unconfirmed: min(@unconfirmed, other.unconfirmed),
    confirmed: min(@confirmed, other.confirmed),
  }
}

fn Times.is_within_twice(self, other: Times) -> Bool {
  @unconfirmed <= other.unconfirmed * 2 and @confirmed <= other.confirmed * 2
}
