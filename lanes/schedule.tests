import ../study { Study }
import ../tests/samples { odd_study }

test "each case is in just one batch, however the families are made" {
  // With three cells and four readers, the last two sizes divide by reader, and then by cell too.
  case_count = each(0, 1, lane_count, lane_count + 1, 8 * lane_count, 24 * lane_count)
  study = odd_study(3, case_count)
  planned = plan(Circuits(study))
  batches = List.filled_by(planned.batch_count(), index => copy planned.batch(index))
  expect batches.all(batch => 1 <= batch.size <= lane_count)
  expect batches.flatten().sorted() == List.filled_by(case_count, index => index)
}

test "in a large study, a batch has one cell and one reader" {
  study = odd_study(4, 24 * lane_count)
  planned = plan(Circuits(study))
  for index in 0..planned.batch_count() {
    pairs = planned.batch(index).map(case => (study.cases[case].cell, study.cases[case].reader))
    expect Set.of(pairs).size == 1
  }
}

test "a study with nothing in it has no batches" {
  study = Study { cells: [], readers: [], cases: [] }
  expect plan(Circuits(study)).batch_count() == 0
}
