// Times the demo's study with its curve as a logger would give it, and panics if noise makes either
// call more than twice as slow. The argument is the number of batteries.
import pageturn { CurvePoint, Study }
import ../demo/fleet

fn main() -> u8 {
  size = study_size() else {
    Log.line("usage: noise NUMBER-OF-BATTERIES")
    return 2
  }

  var study = fleet.study(size)
  for edit reader in study.readers {
    (reader.gauge_error_millivolts, reader.thermometer_error_celsius) = (0, 0)
  }

  check_noise("The demo's curve", study, 5000)
  0
}

fn study_size() -> Size? {
  [count] = Env.args() else return none
  Size.of(try count.to_int())
}

// Redraws the study's curve at this many points, without noise on their resistances and with 1%.
fn check_noise(name: Str, study: Study, points: Int) {
  (smooth, noisy) = (redrawn(study, points, 0.0), redrawn(study, points, 0.01))

  // Other work on the machine can only add to a time, so the best of several rounds counts.
  var without = timed(smooth), with_noise = timed(noisy)
  for _ in 0..8 {
    (without, with_noise) = (without.best(timed(smooth)), with_noise.best(timed(noisy)))
    if with_noise.is_within_twice(without) { break }
  }

  Console.print("{name} at {points} points took {without}, and with noise {with_noise}")
  if not with_noise.is_within_twice(without) { panic("noise makes a call over twice as slow") }
}

fn redrawn(take study: Study, points: Int, noise: F64) -> Study {
  curve = study.cells[0].curve
  study.cells[0].curve = List.filled_by(points, i => {
    point = point_at(curve, 100.0 * F64(i) / F64(points - 1))
    CurvePoint { ..point, milliohms: point.milliohms * (1.0 + noise * F64(i * i).sin()) }
  })

  study
}

fn point_at(curve: [CurvePoint], percent: F64) -> CurvePoint {
  below = curve[1..].partition_point(point => point.percent < percent)
  (low, high) = (curve[below], curve[below + 1])
  share = (percent - low.percent) / (high.percent - low.percent)
  millivolts = F64(low.millivolts) + F64(high.millivolts - low.millivolts) * share
  CurvePoint {
    percent,
    millivolts: u16(millivolts.round().to_int() else panic("the curve is finite")),
    milliohms: low.milliohms + (high.milliohms - low.milliohms) * share,
  }
}

data Times { unconfirmed: Duration, confirmed: Duration }

Times is Shown {
  fn text(self) -> Text {
    "{@unconfirmed.ms()} ms unconfirmed and {@confirmed.ms()} ms confirmed"
  }
}

fn timed(study: Study) -> Times {
  start = Clock.monotonic()
  _ = pageturn.unconfirmed_table(study, fleet.grid())
  between = Clock.monotonic()
  _ = pageturn.shutdown_table(study, fleet.grid())
  Times { unconfirmed: between - start, confirmed: Clock.monotonic() - between }
}

fn Times.best(self, other: Times) -> Times {
  Times {
    unconfirmed: min(@unconfirmed, other.unconfirmed),
    confirmed: min(@confirmed, other.confirmed),
  }
}

fn Times.is_within_twice(self, other: Times) -> Bool {
  @unconfirmed <= other.unconfirmed * 2 and @confirmed <= other.confirmed * 2
}
