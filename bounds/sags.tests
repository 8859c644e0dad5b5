import ../circuit { circuits }
import ../tests/samples { case_at, random_study, study_of }

// The proof allows any proposal to be refused, but the lanes would then never cruise.
test "the proposed bound on the sag is accepted for any ordinary battery" (seed: u64) {
  for circuit in circuits(random_study(seed, 30)) { expect most_sag(circuit) is not none }
}

test "the proposed bound is accepted when the sag fades slowly, and downloads are rare" {
  var study = study_of([case_at(25, 0), case_at(-20, 1000)])
  study.cells[0].recovery = each(1us, 10m, 10h)
  if edit study.readers[0].download is some(download) {
    download.every_pages = each(u32(1), 256, 257, u32.max_value())
  }

  for circuit in circuits(study) { expect most_sag(circuit) is not none }
}
