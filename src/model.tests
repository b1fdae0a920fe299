// A plain model of SPEC.md, README.md and NOTES.md. It takes its routes from a survey of the plan's
// text, and calls nothing of the library's.
import ./survey { Line, Survey }

pub const delay_seconds = 120

pub data Booking {
  line: Line,
  held: List<Text>,
  ahead: List<Text>,       // What the train has still to enter.
  under: List<Text> = [],  // What it's in, rearmost first.
  tail: Text = "",         // Where its tail was as it entered, until that's known to have emptied.
  last_freed: Text = "",
  suspects: Set<Text> = Set(),
  is_green: Bool = true,
  is_approached: Bool,
  is_faulty: Bool = false,
  is_settling: Bool = false,
  ends_at: Int? = none,
  overlap: List<Text>,
  arrived_at: Int? = none,  // When the train entered the last section.
}

pub data Model {
  survey: Survey,
  now: Int = 0,
  bookings: List<Booking> = [],
  occupied: Set<Text> = Set(),
  reversed: Set<Text> = Set(),
}

fn Model.is_held(self, section: Str) -> Bool { @bookings.any(each => each.held.has(section)) }

fn Model.is_in_doubt(self, section: Str) -> Bool {
  @bookings.any(each => not each.is_sound() and each.guards(section))
}

pub fn Model.is_locked(self, section: Str) -> Bool {
  @is_held(section)
    or @bookings.any(
      each => each.overlap.has(section) and @survey.overlap_switches(each.line).has(section)
    )
}

fn Model.is_onward(self, line: Line, behind: Line) -> Bool {
  overlap = @survey.overlap_of(behind)
  line.entry == behind.exit and line.path.first_items(overlap.size) == overlap
}

fn meet(a: [Text], b: [Text]) -> Bool { a.any(section => b.has(section)) }

pub fn Model.request(edit self, line: Line) -> Bool {
  if edit @bookings.first_where(each => each.line == line and each.is_canceled()) is some(booking) {
    booking.ends_at = none
    booking.is_green = true
    return true
  }

  path = line.path
  if path.any(section => @occupied.has(section) or @is_held(section)) { return false }
  if @bookings.any(each => each.suspects.has_any(Set.of(path))) { return false }
  overlap = @survey.overlap_of(line)
  if meet(overlap, path) or meet(overlap, @occupied.keys()) { return false }
  for other in @bookings {
    if meet(overlap, other.overlap + other.suspects.keys())
        or (meet(overlap, other.held) and not (other.is_green and @is_onward(other.line, line)))
        or (meet(path, other.overlap) and not @is_onward(line, other.line)) {
      return false
    }
  }

  for section, is_reverse in @survey.overlap_switches(line) {
    if is_reverse { @reversed.add(section) } else { _ = @reversed.swap_remove(section) }
  }

  @reversed = @reversed.difference(Set.of(path)).union(Set.of(@survey.reversed_for(line)))
  is_approached = @occupied.has(line.approach)
  ahead = (path + [line.beyond]).filter(section => section != "")
  @bookings.push(Booking { line, held: path, ahead, is_approached, overlap })
  true
}

pub fn Model.cancel(edit self, line: Line) -> Bool {
  is_in_doubt = @is_in_doubt(line.approach)
  edit booking =
    @bookings.first_where(each => each.line == line and each.is_green) else return false
  booking.is_green = false
  if is_in_doubt { booking.is_approached = true }
  if booking.is_approached { booking.ends_at = @now + delay_seconds } else { booking.held = [] }
  true
}

pub fn Model.reset(edit self, line: Line) -> Bool {
  edit booking =
    @bookings.first_where(each => each.line == line and each.is_faulty) else return false
  rear = booking.line.path[..booking.line.path.size - 1]
  if rear.any(section => @occupied.has(section) and booking.guards(section)) { return false }
  booking.is_faulty = false
  booking.is_settling = true
  booking.ends_at = @now + delay_seconds
  true
}

pub fn Model.wait(edit self, seconds: Int) {
  @now += seconds
  @bookings.retain(booking => booking.ends_at is not some(end) or end > @now)
  for edit booking in @bookings {
    if booking.overlap_ends_at() is some(end) and end <= @now { booking.overlap = [] }
  }
}

pub fn Model.toggle(edit self, section: Str) {
  is_occupied = not @occupied.has(section)
  if is_occupied { @occupied.add(section) } else { _ = @occupied.swap_remove(section) }
  for edit booking in @bookings {
    if is_occupied and section == booking.line.approach { booking.is_approached = true }
  }

  before = @bookings
  @judge(section, is_occupied)

  // If that was a glitch to any route, it's taken back from those that took it for a train.
  if not @bookings.any(each => each.is_faulty and each.guards(section)) { return }
  for at, edit booking in @bookings {
    if booking.is_faulty { continue }
    booking = Booking { ..before[at], is_faulty: before[at].held.has(section) }
    if booking.is_faulty { booking.stop() }
  }
}

// Each route judges the change by itself.
fn Model.judge(edit self, section: Str, is_occupied: Bool) {
  holder = @bookings.first_where(each => each.held.has(section))?.line
  is_awaited =
    @bookings.any(each => each.held.has(section) and each.is_sound() and each.under.is_empty())
  may_have_tail =
    holder is some(line) and (@occupied.has(line.approach) or @is_in_doubt(line.approach))
  for edit booking in @bookings {
    is_minded = if booking.is_sound() { is_occupied } else { holder is none }
    if is_minded and booking.overlap.has(section) {
      if booking.ahead == [section] and is_awaited {
        booking.overlap = []
      } else {
        booking.is_faulty = true
        booking.suspects.add(section)
      }
    }

    if not is_occupied and section == booking.tail { booking.tail = "" }
    if is_occupied and section == booking.line.path[0] and booking.under.is_empty() {
      booking.tail = if may_have_tail { booking.line.approach } else { "" }
    }

    needs_reverse = @survey.needs_reverse(section, booking.last_section())
    is_in_line = needs_reverse is none or needs_reverse == @reversed.has(section)
    is_oncoming = holder?.path.last() == section and holder?.beyond == booking.last_section()
    is_onward = section == booking.line.beyond
      and is_in_line
      and not is_oncoming
      and not booking.is_faulty
      and not booking.is_settling
      and (booking.under.has(section) or (is_occupied and booking.ahead == [section]))
    comes_back = is_occupied and section == booking.last_freed and holder is none
    if not (booking.guards(section) or is_onward or comes_back) { continue }

    booking.stop()
    booking.is_faulty = booking.is_faulty
      or not (booking.held.has(section) or is_onward)
      or (not is_occupied and section == booking.line.path[0] and @occupied.has(booking.tail))
      or not booking.fits(section, is_occupied, @now)
    if booking.is_faulty and not booking.held.has(section) { booking.suspects.add(section) }
  }
}

fn Booking.stop(edit self) {
  @is_green = false
  @ends_at = none
}

pub fn Booking.is_sound(self) -> Bool { not @is_faulty and not @is_settling }

fn Booking.is_canceled(self) -> Bool { @is_sound() and @ends_at is not none }

pub fn Booking.overlap_ends_at(self) -> Int? {
  if @overlap.is_empty() or not @is_sound() { none } else { (try @arrived_at) + delay_seconds }
}

fn Booking.guards(self, section: Str) -> Bool { @held.has(section) or @suspects.has(section) }

fn Booking.last_section(self) -> Text { @line.path[@line.path.size - 1] }

fn Booking.fits(edit self, section: Str, is_occupied: Bool, now: Int) -> Bool {
  if @is_settling { return false }
  if is_occupied and @ahead.first() == section {
    @under.push(@ahead.remove(0))
    if section == @last_section() { @arrived_at = now }
  } else if not is_occupied and @under.size > 1 and @under[0] == section {
    @last_freed = @under.remove(0)
    @held.retain(each => each != section)
  } else if not is_occupied and @line.beyond == "" and @under == [@last_section()] {
    @is_settling = true
    @ends_at = now + delay_seconds
  } else {
    return false
  }

  true
}
