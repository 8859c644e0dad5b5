// Finds the most sag that a reader can have at each point in a page, however long it has run.
//
// A formula proposes the bound, and a proved test accepts it only if no page or download can take
// the sag past it. So a slip in the formula costs only time.

import ../circuit { Circuit, Load }
import ../models/model { State }
import ./worst_case { is_ordinary, less_sag_stays_less, most_amps, most_sag_after }

pub data Sags { before_reading: F32, after_reading: F32, before_download: F32 }

// These hold throughout the page that follows so many turns.
pub spec fn Sags.hold_after(self, circuit: Circuit, pages: Int) -> Bool {
  has_read = model.after_page(circuit, pages + 1)
  is_within(model.turned(circuit, pages), @before_reading)
    and is_within(has_read, @after_reading)
    and if model.downloads_after(circuit, pages + 1) {
      is_within(model.then(circuit, has_read, circuit.refresh), @before_download)
    }
}

pub spec fn Sags.hold_for(self, circuit: Circuit) -> Bool {
  opaque

  every pages: Size { @hold_after(circuit, pages) }
}

pub spec fn is_within(battery: State?, most_sag: F32) -> Bool {
  0.0 <= most_sag <= worst_case.sag_limit
    and if battery is some(state) { 0.0 <= state.sag <= most_sag }
}

pub fn has_ordinary_pages(circuit: Circuit) -> Bool {
  is_ordinary(circuit, circuit.reading)
    and is_ordinary(circuit, circuit.refresh)
    and is_ordinary(circuit, circuit.download)
}

// Returns none if it finds no bound.
pub fn most_sag(circuit: Circuit) -> Sags? {
  claim if result is some(sags) { has_ordinary_pages(circuit) and sags.hold_for(circuit) }

  // The sag that a download leaves fades until the next one. This follows it only so far.
  fading_pages = min(Int(circuit.download_every), 256)
  most = proposed(circuit, fading_pages)
  if not is_kept_by_pages(circuit, most) { return none }

  var faded = most, pages = 0
  while pages < fading_pages {
    invariant 0 <= pages <= fading_pages and identical(faded, faded_by(circuit, most, pages))

    next = after_a_page(circuit, faded)
    if next == faded { break }
    (faded, pages) = (next, pages + 1)
  }

  if fading_pages > 0 and not (most_sag_after(circuit, circuit.download, faded) <= most) {
    return none
  }

  sags = Sags {
    before_reading: most,
    after_reading: most_sag_after(circuit, circuit.reading, most),
    before_download: faded,
  }

  prove every turns: Size { sags.hold_after(circuit, turns) } by {
    stays_within(circuit, most, pages, turns)
    page_stays_within(circuit, most, pages, turns)
  }

  sags
}

fn is_kept_by_pages(circuit: Circuit, most: F32) -> Bool {
  has_ordinary_pages(circuit)
    and 0.0 <= most <= worst_case.sag_limit
    and most_sag_after(circuit, circuit.reading, most) <= worst_case.sag_limit
    and after_a_page(circuit, most) <= most
}

fn after_a_page(circuit: Circuit, sag: F32) -> F32 {
  most_sag_after(circuit, circuit.refresh, most_sag_after(circuit, circuit.reading, sag))
}

spec fn faded_by(circuit: Circuit, sag: F32, pages: Int) -> F32 {
  decreases max(pages, 0)

  if pages <= 0 { sag } else { after_a_page(circuit, faded_by(circuit, sag, pages - 1)) }
}

proof fn fades(circuit: Circuit, most: F32, pages: Int) {
  require is_kept_by_pages(circuit, most), pages >= 0
  decreases pages
  claim 0.0 <= faded_by(circuit, most, pages + 1) <= faded_by(circuit, most, pages) <= most

  if pages > 0 {
    fades(circuit, most, pages - 1)
    page_keeps_order(
      circuit,
      faded_by(circuit, most, pages),
      faded_by(circuit, most, pages - 1),
      most,
    )
  }
}

proof fn page_keeps_order(circuit: Circuit, less: F32, more: F32, most: F32) {
  require is_kept_by_pages(circuit, most), 0.0 <= less <= more <= most
  claim 0.0 <= after_a_page(circuit, less) <= after_a_page(circuit, more)
}

proof fn goes_on_fading(circuit: Circuit, most: F32, fewer: Int, more: Int) {
  require is_kept_by_pages(circuit, most), 0 <= fewer <= more
  decreases more
  claim 0.0 <= faded_by(circuit, most, more) <= faded_by(circuit, most, fewer) <= most

  fades(circuit, most, fewer)
  if fewer < more {
    goes_on_fading(circuit, most, fewer, more - 1)
    fades(circuit, most, more - 1)
  }
}

// After so many pages, the sag has faded enough for a download to leave it within the bound.
spec fn is_kept(circuit: Circuit, most: F32, fading: Int) -> Bool {
  is_kept_by_pages(circuit, most)
    and 0 <= fading <= circuit.download_every
    and if circuit.download_every != 0 {
      most_sag_after(circuit, circuit.download, faded_by(circuit, most, fading)) <= most
    }
}

// The most sag after so many turns, which depends on how many were since the last download.
spec fn most_after(circuit: Circuit, most: F32, turns: Int) -> F32 {
  faded_by(
    circuit,
    most,
    if circuit.download_every == 0 { turns } else { turns % circuit.download_every },
  )
}

proof fn stays_within(circuit: Circuit, most: F32, fading: Int, turns: Int) {
  require is_kept(circuit, most, fading), turns >= 0
  decreases turns
  claim is_within(model.turned(circuit, turns), most_after(circuit, most, turns))

  if turns > 0 {
    stays_within(circuit, most, fading, turns - 1)
    page_stays_within(circuit, most, fading, turns - 1)
  }
}

proof fn page_stays_within(circuit: Circuit, most: F32, fading: Int, turns: Int) {
  require is_kept(circuit, most, fading), turns >= 0
  require is_within(model.turned(circuit, turns), most_after(circuit, most, turns))
  claim is_within(model.turned(circuit, turns + 1), most_after(circuit, most, turns + 1))
  claim Sags {
    before_reading: most,
    after_reading: most_sag_after(circuit, circuit.reading, most),
    before_download: faded_by(circuit, most, fading),
  }.hold_after(circuit, turns)

  interval = Int(circuit.download_every)
  since = if interval == 0 { turns } else { turns % interval }
  before = faded_by(circuit, most, since)
  fades(circuit, most, since)
  less_sag_stays_less(circuit, circuit.reading, before, most)
  has_read = model.after_page(circuit, turns + 1)
  pulse_stays_within(circuit, circuit.reading, model.turned(circuit, turns), before)
  pulse_stays_within(
    circuit,
    circuit.refresh,
    has_read,
    most_sag_after(circuit, circuit.reading, before),
  )
  refreshed = model.then(circuit, has_read, circuit.refresh)
  if model.downloads_after(circuit, turns + 1) {
    // The sag has been fading for a whole interval, and the download starts that over.
    prove since + 1 == interval
    goes_on_fading(circuit, most, fading, interval)
    pulse_stays_within(circuit, circuit.download, refreshed, faded_by(circuit, most, fading))
  }
}

proof fn pulse_stays_within(circuit: Circuit, load: Load, before: State?, most: F32) {
  require is_ordinary(circuit, load), is_within(before, most)
  claim if model.then(circuit, before, load) is some(after) {
    0.0 <= after.sag <= most_sag_after(circuit, load, most)
  }

  if before is some(state) {
    worst_case.sags_no_more(circuit, load, state.charge, state.sag, most)
  }
}

// Room for a pulse's rounding, as a share of a number, so that the test accepts what's proposed.
const rounding = 1e-6

// The most that some pulses can do to the sag: keep a share of it, and add to it.
data Effect { kept: F64, added: F64 }

fn effect_of(circuit: Circuit, load: Load) -> Effect {
  added = F64(most_amps(circuit, load)) * F64(load.sag_milliohms)
  Effect { kept: F64(load.sag_kept) * (1.0 + rounding), added: added + (added + 1.0) * rounding }
}

fn Effect.on(self, sag: F64) -> F64 { sag * @kept + @added }

// The sag that it builds up to from rest, if it's repeated forever.
fn Effect.limit(self) -> F64 {
  if @kept < 1.0 { @added / (1.0 - @kept) } else { F64.infinity() }
}

fn proposed(circuit: Circuit, fading_pages: Int) -> F32 {
  (reading, refresh) = (effect_of(circuit, circuit.reading), effect_of(circuit, circuit.refresh))
  page = Effect { kept: reading.kept * refresh.kept, added: refresh.on(reading.added) }
  settled = page.limit()
  download = effect_of(circuit, circuit.download)
  lift = download.on(settled) - settled
  if fading_pages == 0 or lift <= 0.0 { return F32(settled) }

  // A download lifts the sag above where the pages settle it.
  F32(settled + Effect { kept: page.kept.powi(fading_pages) * download.kept, added: lift }.limit())
}
