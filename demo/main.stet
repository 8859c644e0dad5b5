// Finds the thresholds for a made-up e-reader. An argument sets the number of batteries.
import pageturn
import ./fleet

fn main() -> u8 {
  size = fleet_size() else {
    Log.line("usage: demo [NUMBER-OF-BATTERIES]")
    return 2
  }

  (study, grid) = (fleet.study(size), fleet.grid())
  (found, confirmed_ms) = timed(() => pageturn.shutdown_table(study, grid))
  (_, unconfirmed_ms) = timed(() => pageturn.unconfirmed_table(study, grid))
  Log.line("{size} batteries took {confirmed_ms} ms, or {unconfirmed_ms} ms unconfirmed")

  Console.print("{found}")
  if found.lookup(3, 600) is :threshold(chilly) {
    (mean, most) = (chilly.pages.mean_read().to_fixed(0), chilly.pages.most_lost)
    Console.print("At 3 °C after 600 cycles, shut down below {chilly.millivolts} mV.")
    Console.print("That leaves {mean} pages on average, and costs {most} at most.")
    Console.print("If the sensors are at their worst, it costs {chilly.pages_at_worst.most_lost}.")
  }

  0
}

fn fleet_size() -> Size? {
  match Env.args() {
    [] => 10_000
    [count] => Size.of(try count.to_int())
    else => none
  }
}

fn timed<E>(find: fn() -> pageturn.Table fails E) -> (pageturn.Table, Int) fails E {
  start = Clock.monotonic()
  found = find()
  (found, (Clock.monotonic() - start).ms())
}
