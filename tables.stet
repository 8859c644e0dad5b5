// The table of thresholds that the package returns.

import unicode
import ./grid { Grid, Place }
import ./scales { Scale, ScaleFault }
import ./verdicts { Verdict }

// Only the places that have cases of their own are stored.
pub type Table { pub readonly grid: Grid, entries: Map<Place, Entry> }

pub type Entry =
  | untested         // No case's true temperature and age are here.
  | unsavable(Size)  // This case can't save even after its first page, so no threshold is safe.
  | threshold(Threshold)

pub data Threshold {
  millivolts: Int,      // Save and shut down when the voltage before a page turn is below this.
  deciding_case: Size,  // The first case that needs it this high, which may be a neighbor's.
  pages: Pages,         // With true sensors.

  // If each case uses the highest threshold that it reaches, and its gauge always reads low by its
  // full error.
  pages_at_worst: Pages,
}

// What a threshold means for its table cell's own cases. A page is lost if a reader with no
// threshold would have finished it before it died.
pub data Pages {
  cases: Int = 0,
  total_read: Int = 0,
  total_lost: Int = 0,
  most_lost: Int = 0,  // By any one case.
}

pub fn Pages.mean_read(self) -> F64 { F64(@total_read) / F64(@cases) }

pub fn Pages.mean_lost(self) -> F64 { F64(@total_lost) / F64(@cases) }

internal fn Pages.add_case(edit self, read: Size, possible: Size) {
  lost = possible - read
  @add(Pages { cases: 1, total_read: read, total_lost: lost, most_lost: lost })
}

fn Pages.add(edit self, other: Pages) {
  @cases = total(@cases, other.cases)
  @total_read = total(@total_read, other.total_read)
  @total_lost = total(@total_lost, other.total_lost)
  @most_lost = max(@most_lost, other.most_lost)
}

fn total(a: Int, b: Int) -> Int {
  a.checked_add(b) else panic("each page was simulated, so there can't be this many")
}

// A table cell's pages, while they're being counted.
internal data Tally { pages: Pages = Pages {}, pages_at_worst: Pages = Pages {} }

internal fn Tally.add_case(edit self, read: Size, read_at_worst: Size, possible: Size) {
  @pages.add_case(read, possible)
  @pages_at_worst.add_case(read_at_worst, possible)
}

internal fn Tally.add(edit self, other: Tally) {
  @pages.add(other.pages)
  @pages_at_worst.add(other.pages_at_worst)
}

internal fn assemble(
  grid: Grid,
  verdicts: Map<Place, Verdict>,
  tallies: Map<Place, Tally>,
) -> Table {
  claim result.grid == grid
  claim every place: Place { (result.at(place) is :untested) == (not verdicts.has(place)) }
  claim every place, verdict in verdicts { result.at(place).reports(verdict) }
  claim every place: Place {
    if result.at(place) is :threshold(threshold) {
      tallies.get(place)
        == Tally { pages: threshold.pages, pages_at_worst: threshold.pages_at_worst }
    }
  }

  var entries = Map<Place, Entry>()
  for place, verdict in verdicts {
    entries[place] = match verdict.millivolts {
      none => :unsavable(verdict.case)
      some(millivolts) => {
        Tally { pages, pages_at_worst } =
          tallies.get(place) else panic("a place with a verdict has cases")
        :threshold(Threshold { millivolts, deciding_case: verdict.case, pages, pages_at_worst })
      }
    }
  }

  Table { grid, entries }
}

internal fn Entry.named_case(self) -> Size? {
  match self {
    :untested => none
    :unsavable(case) => case
    :threshold(found) => found.deciding_case
  }
}

// The entry has the verdict's own number and case.
internal spec fn Entry.reports(self, verdict: Verdict) -> Bool {
  match self {
    :untested => false
    :unsavable(case) => verdict.millivolts is none and verdict.case == case
    :threshold(found) =>
      verdict.millivolts == found.millivolts and verdict.case == found.deciding_case
  }
}

pub fn Table.at(self, place: Place) -> Entry { @entries.get(place) else :untested }

// Everything outside the grid is untested too.
pub fn Table.lookup(self, celsius: Int, cycles: Int) -> Entry {
  // It never borrows a neighbor's threshold.
  claim if @grid.has_bands() {
    if @grid.spans(celsius, cycles) {
      every place: Place {
        if @grid.holds(place, celsius, cycles) { result == @at(place) }
      }
    } else {
      result is :untested
    }
  }

  @at(@grid.place_of(celsius, cycles) else return :untested)
}

// Returns a byte for each table cell, in the printed order. A byte n from 0 to 253 stands for
// base + n × step millivolts, which is never less than the threshold. 254 is a table cell that's
// unsavable or whose threshold is above the scale, and 255 is an untested one.
pub fn Table.firmware_bytes(self, base: Int, step: Int) -> List<u8> fails ScaleFault {
  spec rows = @grid.celsius_edges.size - 1
  spec columns = @grid.cycle_edges.size - 1

  claim succeeds == (0 <= base <= 65_535 and 1 <= step <= 1000)
  claim if fails fault { (fault is :step) == (0 <= base <= 65_535) }
  claim if succeeds and @grid.has_bands() { result.size == rows * columns }

  // Firmware that finds a byte by its two bands gets the one for the entry that a lookup gives.
  claim if succeeds and @grid.has_bands() {
    every place: Place, celsius: Int, cycles: Int {
      if @grid.holds(place, celsius, cycles) {
        result.get(place.row * columns + place.column) is some(byte)
          and @lookup(celsius, cycles).is_kept_as(byte, base, step)
          and @lookup(celsius, cycles).is_read_safely(byte, base, step)
      }
    }
  }

  scale = Scale(base, step)
  var bytes = List<u8>()
  for row in 0..@grid.rows() {
    invariant bytes.size == row * @grid.columns()
    invariant every place: Place {
      if place.row < row and place.column < @grid.columns() {
        bytes.get(place.row * @grid.columns() + place.column) == @at(place).byte_on(scale)
      }
    }

    bytes.append(
      List.filled_by(@grid.columns(), column => @at(Place { row, column }).byte_on(scale))
    )
  }

  bytes
}

// A threshold takes the lowest byte that stands for as much, if there is one.
spec fn Entry.is_kept_as(self, byte: Int, base: Int, step: Int) -> Bool {
  match self {
    :untested => byte == 255
    :unsavable(_) => byte == 254
    :threshold(Threshold { millivolts, .. }) => if millivolts > base + 253 * step {
      byte == 254
    } else {
      byte <= 253
        and millivolts <= base + byte * step
        and (byte == 0 or base + (byte - 1) * step < millivolts)
    }
  }
}

// Firmware never reads a lower threshold than the table's, or one that the table doesn't have. One
// that's exactly on the scale comes back unchanged.
spec fn Entry.is_read_safely(self, byte: Int, base: Int, step: Int) -> Bool {
  :threshold(Threshold { millivolts, .. }) = self else return byte > 253
  (if byte <= 253 { base + byte * step >= millivolts }) and every n in 0..254 {
    if base + n * step == millivolts { byte == n }
  }
}

fn Entry.byte_on(self, scale: Scale) -> u8 {
  claim @is_kept_as(result, scale.base, scale.step)
  claim @is_read_safely(result, scale.base, scale.step)

  match self {
    :untested => scales.untested_byte
    :unsavable(_) => scales.no_threshold_byte
    :threshold(threshold) => scale.byte_for(threshold.millivolts) else scales.no_threshold_byte
  }
}

// A row for each band of temperature, and a column for each band of age. Beside each threshold are
// the mean numbers of pages that its cases read and lose, and lose at worst if that's more.
pub Table is Shown {
  fn text(self) -> Text {
    ages = List.filled_by(@grid.columns(), column => band_text(@grid.cycle_edges, column))
    var rows: List<List<Text>> = [["°C / cycles"]]
    rows[0].append(ages)
    for row in 0..@grid.rows() {
      var line: List<Text> = [band_text(@grid.celsius_edges, row)]
      for column in 0..@grid.columns() { line.push(entry_text(@at(Place { row, column }))) }
      rows.push(line)
    }

    unicode.format_table(rows, [])
  }
}

fn band_text(edges: [Int], band: Size) -> Text {
  require band < edges.size - 1

  "{edges[band]} to {i128(edges[band + 1]) - 1}"
}

fn entry_text(entry: Entry) -> Text {
  match entry {
    :untested => "untested"
    :unsavable(case) => "unsavable (case {case})"
    :threshold(Threshold { millivolts, pages, pages_at_worst, .. }) => {
      (read, lost) = (pages.mean_read().to_fixed(0), pages.mean_lost().to_fixed(0))
      is_worse = pages_at_worst.total_lost > pages.total_lost
      worst = if is_worse { ", {pages_at_worst.mean_lost().to_fixed(0)} at worst" } else { "" }
      "{millivolts} mV ({read} read, {lost} lost{worst})"
    }
  }
}
