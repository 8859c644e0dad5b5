import ../circuit
import ../tests/samples { random_study, replayed_pages }
import ./schedule

test "every case's pages are counted once, whether or not its checkpoint is too late" {
  study = random_study(5, 9 * lane_count)
  (early, late) = (Place { row: 0, column: 0 }, Place { row: 1, column: 0 })
  places = List.filled_by(study.cases.size, index => if index % 3 == 0 { early } else { late })
  reaches = places.map(own => Reach { own, first_row: own.row, last_row: own.row })
  circuits = Circuits(study)
  planned = schedule.plan(circuits)
  drained = drain(circuits, planned, reaches, Map.of_pairs([(early, F32(3500)), (late, F32(0))]))
  expect drained.drains.count(run => not run.checkpoint.can_resume(3500)) > lane_count

  var expected = Map<Place, Tally>()
  for index, subject in circuit.circuits(study) {
    (read, possible) = (replayed_pages(subject, 3500), replayed_pages(subject, 0))
    expected.get_or_insert(places[index], Tally {}).add_case(read, read, possible)
  }

  expect drained.count_from_checkpoints(reaches.map(_ => 3500)) == expected
}
