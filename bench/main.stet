// Tries ten designs on a product's study, and confirms the one that leaves the most pages. The
// tables go to standard output, and the times to standard error. An argument sets the number of
// batteries.
import pageturn { Place, Table }
import ./product

fn main() -> u8 {
  size = study_size() else {
    Log.line("usage: bench [NUMBER-OF-BATTERIES]")
    return 2
  }

  var study = product.study(size), scores = List<(Int, Int)>()
  start = Clock.monotonic()
  for design in 0..product.design_count {
    study.readers = product.readers(design)
    found = pageturn.unconfirmed_table(study, product.grid())
    scores.push(score(found))
    Console.print("Design {design} scores {scores[design]}.\n{found}")
  }

  tried = Clock.monotonic()
  chosen = scores.find_max_by(pair => pair) else panic("there are ten designs")
  study.readers = product.readers(chosen)
  Console.print("Design {chosen} is chosen.\n{pageturn.shutdown_table(study, product.grid())}")
  (trying, confirming) = (tried - start, Clock.monotonic() - tried)
  Log.line("ten designs took {trying.ms()} ms, and the confirmed table {confirming.ms()} ms")
  0
}

fn study_size() -> Size? {
  match Env.args() {
    [] => 100_000
    [count] => Size.of(try count.to_int())
    else => none
  }
}

// The table cells that have a threshold, and then the pages that are read in them.
fn score(found: Table) -> (Int, Int) {
  var savable = 0, pages = 0
  for row in 0..found.grid.rows() {
    for column in 0..found.grid.columns() {
      :threshold(threshold) = found.at(Place { row, column }) else continue
      savable += 1
      pages += threshold.pages.total_read
    }
  }

  (savable, pages)
}
