// Plays random sessions on the interlocking and on a plain model of SPEC.md and NOTES.md. The model
// takes its routes from a survey of the plan's text, and calls nothing of the library's.
import random
import ./event { Change, Event, Fault }
import ./interlocking { Interlocking }
import ./plan { Plan }
import ./route { RouteName }
import ./samples {
  overlaps_text, random_plan_text, sample_texts, station_text, with_random_overlaps,
}
import ./survey { Line, Survey }

const delay_seconds = 120

// A number picks a line or a section of whatever plan is in use. `front` and `rear` move a train
// properly, so that sessions get to the ends of routes. `approach` toggles the section in front of
// a line's signal.
type Action =
  | request(line: u8)
  | cancel(line: u8)
  | reset(line: u8)
  | front(line: u8)
  | rear(line: u8)
  | approach(line: u8)
  | toggle(section: u8)
  | wait(seconds: u8)

data Booking {
  line: Line,
  held: List<Text>,
  ahead: List<Text>,       // What the train has still to enter.
  under: List<Text> = [],  // What it's in, rearmost first.
  tail: Text = "",         // Where its tail was as it entered, until that's known to have emptied.
  last_freed: Text = "",
  suspects: Set<Text> = Set(),
  is_green: Bool = true,
  is_approached: Bool,
  is_faulty: Bool = false,
  is_settling: Bool = false,
  ends_at: Int? = none,
  overlap: List<Text>,
  arrived_at: Int? = none,  // When the train entered the last section.
}

data Model {
  survey: Survey,
  now: Int = 0,
  bookings: List<Booking> = [],
  occupied: Set<Text> = Set(),
  reversed: Set<Text> = Set(),
}

fn Model.is_held(self, section: Str) -> Bool { @bookings.any(each => each.held.has(section)) }

fn Model.is_in_doubt(self, section: Str) -> Bool {
  @bookings.any(each => not each.is_sound() and each.guards(section))
}

fn Model.is_locked(self, section: Str) -> Bool {
  @is_held(section)
    or @bookings.any(
      each => each.overlap.has(section) and @survey.overlap_switches(each.line).has(section)
    )
}

fn Model.is_onward(self, line: Line, behind: Line) -> Bool {
  overlap = @survey.overlap_of(behind)
  line.entry == behind.exit and line.path.first_items(overlap.size) == overlap
}

fn meet(a: [Text], b: [Text]) -> Bool { a.any(section => b.has(section)) }

fn Model.request(edit self, line: Line) -> Bool {
  if edit @bookings.first_where(each => each.line == line and each.is_canceled()) is some(booking) {
    booking.ends_at = none
    booking.is_green = true
    return true
  }

  path = line.path
  if path.any(section => @occupied.has(section) or @is_held(section)) { return false }
  if @bookings.any(each => each.suspects.has_any(Set.of(path))) { return false }
  overlap = @survey.overlap_of(line)
  if meet(overlap, path) or meet(overlap, @occupied.keys()) { return false }
  for other in @bookings {
    if meet(overlap, other.overlap + other.suspects.keys())
        or (meet(overlap, other.held) and not (other.is_green and @is_onward(other.line, line)))
        or (meet(path, other.overlap) and not @is_onward(line, other.line)) {
      return false
    }
  }

  for section, is_reverse in @survey.overlap_switches(line) {
    if is_reverse { @reversed.add(section) } else { _ = @reversed.swap_remove(section) }
  }

  @reversed = @reversed.difference(Set.of(path)).union(Set.of(@survey.reversed_for(line)))
  is_approached = @occupied.has(line.approach)
  ahead = (path + [line.beyond]).filter(section => section != "")
  @bookings.push(Booking { line, held: path, ahead, is_approached, overlap })
  true
}

fn Model.cancel(edit self, line: Line) -> Bool {
  is_in_doubt = @is_in_doubt(line.approach)
  edit booking =
    @bookings.first_where(each => each.line == line and each.is_green) else return false
  booking.is_green = false
  if is_in_doubt { booking.is_approached = true }
  if booking.is_approached { booking.ends_at = @now + delay_seconds } else { booking.held = [] }
  true
}

fn Model.reset(edit self, line: Line) -> Bool {
  edit booking =
    @bookings.first_where(each => each.line == line and each.is_faulty) else return false
  rear = booking.line.path[..booking.line.path.size - 1]
  if rear.any(section => @occupied.has(section) and booking.guards(section)) { return false }
  booking.is_faulty = false
  booking.is_settling = true
  booking.ends_at = @now + delay_seconds
  true
}

fn Model.wait(edit self, seconds: Int) {
  @now += seconds
  @bookings.retain(booking => booking.ends_at is not some(end) or end > @now)
  for edit booking in @bookings {
    if booking.overlap_ends_at() is some(end) and end <= @now { booking.overlap = [] }
  }
}

fn Model.toggle(edit self, section: Str) {
  is_occupied = not @occupied.has(section)
  if is_occupied { @occupied.add(section) } else { _ = @occupied.swap_remove(section) }
  for edit booking in @bookings {
    if is_occupied and section == booking.line.approach { booking.is_approached = true }
  }

  before = @bookings
  @judge(section, is_occupied)

  // If that was a glitch to any route, it's taken back from those that took it for a train.
  if not @bookings.any(each => each.is_faulty and each.guards(section)) { return }
  for at, edit booking in @bookings {
    if booking.is_faulty { continue }
    booking = Booking { ..before[at], is_faulty: before[at].held.has(section) }
    if booking.is_faulty { booking.stop() }
  }
}

// Each route judges the change by itself.
fn Model.judge(edit self, section: Str, is_occupied: Bool) {
  holder = @bookings.first_where(each => each.held.has(section))?.line
  is_awaited =
    @bookings.any(each => each.held.has(section) and each.is_sound() and each.under.is_empty())
  may_have_tail =
    holder is some(line) and (@occupied.has(line.approach) or @is_in_doubt(line.approach))
  for edit booking in @bookings {
    is_minded = if booking.is_sound() { is_occupied } else { holder is none }
    if is_minded and booking.overlap.has(section) {
      if booking.ahead == [section] and is_awaited {
        booking.overlap = []
      } else {
        booking.is_faulty = true
        booking.suspects.add(section)
      }
    }

    if not is_occupied and section == booking.tail { booking.tail = "" }
    if is_occupied and section == booking.line.path[0] and booking.under.is_empty() {
      booking.tail = if may_have_tail { booking.line.approach } else { "" }
    }

    needs_reverse = @survey.needs_reverse(section, booking.last_section())
    is_in_line = needs_reverse is none or needs_reverse == @reversed.has(section)
    is_oncoming = holder?.path.last() == section and holder?.beyond == booking.last_section()
    is_onward = section == booking.line.beyond
      and is_in_line
      and not is_oncoming
      and not booking.is_faulty
      and not booking.is_settling
      and (booking.under.has(section) or (is_occupied and booking.ahead == [section]))
    comes_back = is_occupied and section == booking.last_freed and holder is none
    if not (booking.guards(section) or is_onward or comes_back) { continue }

    booking.stop()
    booking.is_faulty = booking.is_faulty
      or not (booking.held.has(section) or is_onward)
      or (not is_occupied and section == booking.line.path[0] and @occupied.has(booking.tail))
      or not booking.fits(section, is_occupied, @now)
    if booking.is_faulty and not booking.held.has(section) { booking.suspects.add(section) }
  }
}

fn Booking.stop(edit self) {
  @is_green = false
  @ends_at = none
}

fn Booking.is_sound(self) -> Bool { not @is_faulty and not @is_settling }

fn Booking.is_canceled(self) -> Bool { @is_sound() and @ends_at is not none }

fn Booking.overlap_ends_at(self) -> Int? {
  if @overlap.is_empty() or not @is_sound() { none } else { (try @arrived_at) + delay_seconds }
}

fn Booking.guards(self, section: Str) -> Bool { @held.has(section) or @suspects.has(section) }

fn Booking.last_section(self) -> Text { @line.path[@line.path.size - 1] }

fn Booking.fits(edit self, section: Str, is_occupied: Bool, now: Int) -> Bool {
  if @is_settling { return false }
  if is_occupied and @ahead.first() == section {
    @under.push(@ahead.remove(0))
    if section == @last_section() { @arrived_at = now }
  } else if not is_occupied and @under.size > 1 and @under[0] == section {
    @last_freed = @under.remove(0)
    @held.retain(each => each != section)
  } else if not is_occupied and @line.beyond == "" and @under == [@last_section()] {
    @is_settling = true
    @ends_at = now + delay_seconds
  } else {
    return false
  }

  true
}

// What a reader of the events alone would believe.
data Panel {
  holders: Map<Text, RouteName> = Map(),
  overlaps: Map<Text, RouteName> = Map(),
  green: Set<Text> = Set(),
  faulty: Set<RouteName> = Set(),
  blamed: List<(Text, RouteName)> = [],  // The sections named by each unreleased route's faults.
  locked: Set<Text> = Set(),             // These two have the names of switches.
  reversed: Set<Text> = Set(),
}

fn Panel.read(edit self, event: Event) {
  match event.change {
    :reserved(reserved) => for section in reserved {
      // Whatever the rules for faults are, no train is sent over a detector that caused one.
      expect @blamed.all(blame => blame.0 != section)
      @holders[section] = event.route
    }
    :freed(step) => {
      expect @holders.swap_remove(step.section) == event.route
      if step.setting is some(setting) { expect @locked.swap_remove(setting.switch) }
    }
    :overlap_reserved(reserved) => for section in reserved {
      expect @blamed.all(blame => blame.0 != section) and not @overlaps.has(section)
      @overlaps[section] = event.route
    }
    :overlap_freed(steps) => for step in steps {
      expect @overlaps.swap_remove(step.section) == event.route
      if step.setting is some(setting) { expect @locked.swap_remove(setting.switch) }
    }
    :switch_locked(setting) => {
      expect @reversed.has(setting.switch) == (setting.position == :reverse)
      @locked.add(setting.switch)
    }
    :fault(cause) => {
      @faulty.add(event.route)
      @blamed.push((section_of(cause), event.route))
    }
    :released => @blamed.retain(blame => blame.1 != event.route)
    :reset(_) => expect @faulty.swap_remove(event.route)
    :signal_green => @green.add(event.route.entry)
    :signal_stop => expect @green.swap_remove(event.route.entry)
    :switch_moved(setting) => {
      expect not @locked.has(setting.switch)
      expect @reversed.has(setting.switch) == (setting.position == :normal)
      if setting.position == :reverse {
        @reversed.add(setting.switch)
      } else {
        _ = @reversed.swap_remove(setting.switch)
      }
    }
    else => {}
  }
}

// Whether a fault named this section or the route that holds it, and that route isn't yet released.
fn Panel.distrusts(self, section: Str) -> Bool {
  @blamed.any(((named, route)) => named == section or @holders.get(section) == route)
}

fn section_of(cause: Fault) -> Text {
  match cause {
    :occupied_early(section) | :occupied_again(section) | :unsettled(section) => section
    :emptied_early(section) | :emptied_ahead(section) => section
    :passed_at_stop(section, _) | :occupied_in_overlap(section, _) => section
    :emptied_in_overlap(section, _) => section
  }
}

type Session {
  tower: Interlocking,
  model: Model,
  lines: List<Line>,
  panel: Panel = Panel {},
  seen: List<Change> = [],
  straddled: List<Line> = [],  // A train may have lain across each one's signal since it entered.
  spent: Set<RouteName> = Set(),  // Each has had a train or a fault, and isn't yet released.
  stirred_at: Map<Text, Int> = Map(),  // When each section of an overlap last changed while unheld.
  held_until: Map<RouteName, Int> = Map(),  // When the delay of each route's last cancel is over.
}

fn Session.new(text: Str) -> Session {
  survey = Survey.of(text)
  Session {
    tower: Interlocking.new(Plan.parse(text)),
    lines: survey.lines(),
    model: Model { survey },
  }
}

fn Session.line(self, number: u8) -> Line { @lines[Int(number) % @lines.size] }

fn Session.booking(self, number: u8) -> Booking? {
  line = @line(number)
  @model.bookings.first_where(each => each.line == line)
}

fn name_of(line: Line) -> RouteName { RouteName { entry: line.entry, exit: line.exit } }

fn Session.toggle(edit self, section: Text?) -> List<Event>? {
  name = section else return []
  if @panel.overlaps.has(name) and not @panel.holders.has(name) { @stirred_at[name] = @model.now }
  @model.toggle(name)
  @tower.detect(name, @model.occupied.has(name))
}

fn Session.send(edit self, action: Action) -> List<Event>? {
  match action {
    :request(line) => @tower.request(name_of(@line(line)))
    :cancel(line) => @tower.cancel(name_of(@line(line)))
    :reset(line) => @tower.reset(name_of(@line(line)))
    :front(line) => @toggle(@booking(line)?.ahead.first())
    :rear(line) => {
      booking = @booking(line) else return []
      @toggle(if @model.occupied.has(booking.tail) { booking.tail } else { booking.under.first() })
    }
    :approach(line) => @toggle(@line(line).approach)
    :toggle(number) => @toggle(@model.survey.sections[Int(number) % @model.survey.sections.size])
    :wait(seconds) => {
      @model.wait(seconds)
      @tower.wait(Duration.from_seconds(seconds))
    }
  }
}

fn Session.act(edit self, action: Action) {
  is_accepted = match action {
    :request(line) => @model.request(@line(line))
    :cancel(line) => @model.cancel(@line(line))
    :reset(line) => @model.reset(@line(line))
    else => true
  }

  was_occupied = @model.occupied
  events = @send(action) catch _ { none }
  expect (events is not none) == is_accepted
  for event in events else [] {
    @panel.read(event)
    @seen.push(event.change)
  }

  @check_tails(events else [])
  @check_cancels(action, events else [])
  @check_overlaps(events else [])

  // No route recovers while a detector that gave it a fault is still changing.
  for (section, route) in @panel.blamed {
    expect was_occupied.has(section) == @model.occupied.has(section) or @panel.faulty.has(route)
  }

  @model.bookings.retain(booking => not booking.held.is_empty())
  @compare()
}

// Whatever the rules for faults are, only a reset frees any of a route while its train is still in
// front of the signal. A detector that's known to be bad never shows that the train has left there.
fn Session.check_tails(edit self, events: [Event]) {
  for event in events {
    line = @lines.first_where(each => name_of(each) == event.route) else panic("no such route")
    match event.change {
      :entered(section) if section == line.path[0] => @straddled.push(line)
      :reset(_) => @straddled.retain(each => each != line)
      :freed(_) | :held_at_track_end(_, _) if @straddled.has(line) => {
        expect not @model.occupied.has(line.approach)
        @straddled.retain(each => each != line)
      }
      else => {}
    }
  }

  @straddled.retain(line => @model.occupied.has(line.approach) or @panel.distrusts(line.approach))
}

// Whatever the rules for setting a route again are, only its own request turns a signal green, and
// never after a train or a fault. Nor does any order of commands cut a cancel's delay short, unless
// the train takes the route. A bad detector in front of the signal may hide a train, so it's owed
// the delay too.
fn Session.check_cancels(edit self, action: Action, events: [Event]) {
  if action is :cancel(line) and not events.is_empty() and @panel.distrusts(@line(line).approach) {
    @held_until[name_of(@line(line))] = @model.now + delay_seconds
  }

  for event in events {
    route = event.route
    match event.change {
      :signal_green => {
        expect action is :request(line) and name_of(@line(line)) == route
        expect not @spent.has(route)
      }
      :held_for_approach(_, _) | :held_for_doubt(_, _) =>
        @held_until[route] = @model.now + delay_seconds
      :entered(_) => {
        @spent.add(route)
        _ = @held_until.swap_remove(route)
      }
      :fault(_) => @spent.add(route)
      :freed(_) => if @held_until.get(route) is some(end) { expect @model.now >= end }
      :released => _ = @spent.swap_remove(route)
      else => {}
    }
  }
}

// Whatever the rules for faults are, once something stirs in an overlap with no route to explain
// it, no train is sent there and the overlap stays locked, until it has been still for the delay. A
// fault there says truly which way the detector changed.
fn Session.check_overlaps(edit self, events: [Event]) {
  for event in events {
    match event.change {
      :fault(:occupied_in_overlap(section, _)) => expect @model.occupied.has(section)
      :fault(:emptied_in_overlap(section, _)) => expect not @model.occupied.has(section)
      :reserved(sections) => expect sections.all(section => not @stirred_at.has(section))
      :overlap_freed(steps) => for step in steps {
        if @stirred_at.swap_remove(step.section) is some(at) {
          expect @model.now >= at + delay_seconds
        }
      }
      else => {}
    }
  }
}

fn Session.compare(self) {
  for section in @model.survey.sections {
    holder =
      @model.bookings.first_where(each => each.held.has(section)).map(each => name_of(each.line))
    expect @tower.holder(section) == holder and @panel.holders.get(section) == holder
    keeper =
      @model.bookings.first_where(each => each.overlap.has(section)).map(each => name_of(each.line))
    expect @tower.overlap_holder(section) == keeper and @panel.overlaps.get(section) == keeper
    expect (@tower.suspected_by(section) is not none)
      == @model.bookings.any(each => each.suspects.has(section))
    expect (@tower.position_in(section) == :reverse) == @model.reversed.has(section)
  }

  for section, points in @model.survey.switches {
    expect @panel.reversed.has(points.name) == @model.reversed.has(section)
    is_locked = @model.is_locked(section)
    expect @panel.locked.has(points.name) == is_locked and @tower.is_locked(section) == is_locked
  }

  green = Set.of(@model.bookings.filter(each => each.is_green).map(each => Text(each.line.entry)))
  expect Set.of(@tower.plan.signals.keys().filter(signal => @tower.is_green(signal))) == green
  expect @panel.green == green
  expect @tower.occupied == @model.occupied
  expect @tower.locks.map(lock => lock.phase is :faulty)
    == @model.bookings.map(each => each.is_faulty)
  expect @panel.faulty
    == Set.of(@model.bookings.filter(each => each.is_faulty).map(each => name_of(each.line)))
  expect @tower.locks.map(lock => lock.time_left()?.seconds())
    == @model.bookings.map(each => each.ends_at.map(end => end - @model.now))
  expect @tower.locks.map(lock => if lock.overlap is :ending(left) { left.seconds() } else { none })
    == @model.bookings.map(each => each.overlap_ends_at().map(end => end - @model.now))
}

test "any session on a sample plan agrees with the model" (actions: List<Action>) {
  for text in sample_texts {
    var session = Session.new(text)
    for action in actions { session.act(action) }
  }
}

// Mostly picks a route that's set, and mostly empties sections, so that the plan stays in use.
fn Session.busy_action(self, edit rng: random.Rng) -> Action {
  any_line = u8(rng.below(@lines.size))
  line = u8(rng.choice(@model.bookings.filter_map(each => @lines.find(each.line))) else any_line)
  sections = @model.survey.sections
  number = u8(rng.below(sections.size))
  overlap = @model.survey.overlap_of(@line(line)).filter_map(section => sections.find(section))
  match rng.below(24) {
    0..=2 => :request(any_line)
    3 => :cancel(line)
    4..=5 => :reset(line)
    6..=10 => :front(line)
    11..=13 => :rear(line)
    14 => :toggle(number)
    15..=17 if @model.occupied.has(sections[number]) => :toggle(number)
    18..=19 if not @line(line).path.has(@line(line).approach) => :approach(line)
    20 => :request(line)
    21 if not overlap.is_empty() => :toggle(u8(overlap[rng.below(overlap.size)]))
    else => :wait(u8(rng.below(5) * 30))
  }
}

// With overlaps, a busy session is nearly always stuck on a fault or a stray train. This clears
// those away, and sets onward routes.
fn Session.helpful_action(self, edit rng: random.Rng) -> Action {
  var actions: List<Action> = [:request(u8(rng.below(@lines.size)))]
  for number, section in @model.survey.sections {
    if @model.occupied.has(section)
        and not @model.bookings.any(each => each.is_sound() and each.under.has(section)) {
      actions.push(:toggle(u8(number)))
    }
  }

  for booking in @model.bookings {
    if booking.is_settling or booking.overlap_ends_at() is not none { actions.push(:wait(60)) }
    for number, line in @lines {
      if line == booking.line and booking.is_faulty { actions.push(:reset(u8(number))) }
      if line.entry == booking.line.exit { actions.push(:request(u8(number))) }
    }
  }

  actions[rng.below(actions.size)]
}

// Returns all that happened in the session.
fn busy_session(text: Str, length: Int, edit rng: random.Rng) -> List<Change> {
  var session = Session.new(text)
  if session.lines.is_empty() { return [] }
  has_overlaps = not session.model.survey.overlaps.is_empty()
  for _ in 0..length {
    is_helped = has_overlaps and rng.below(2) == 0
    session.act(
      if is_helped { session.helpful_action(edit rng) } else { session.busy_action(edit rng) }
    )
  }

  session.seen
}

fn expect_every_outcome(seen: [Change]) {
  expect seen.count(change => change is :released) > 500
  expect seen.any(change => change is :held_for_approach(_, _))
  expect seen.any(change => change is :held_for_doubt(_, _))
  expect seen.any(change => change is :set_again)
  expect seen.any(change => change is :held_at_track_end(_, _))
  expect seen.any(change => change is :fault(:occupied_early(_)))
  expect seen.any(change => change is :fault(:emptied_early(_)))
  expect seen.any(change => change is :fault(:emptied_ahead(_)))
  expect seen.any(change => change is :fault(:occupied_again(_)))
  expect seen.any(change => change is :fault(:unsettled(_)))
}

test "a long, busy session agrees with the model, and meets every kind of fault" {
  var rng = random.new(1)
  expect_every_outcome(busy_session(station_text, 60_000, edit rng))
}

test "sessions on many random plans agree with the model, and meet every kind of fault" {
  var rng = random.new(1), seen = List<Change>()
  for _ in 0..200 {
    seen += busy_session(random_plan_text(edit rng), 300, edit rng)
  }

  expect_every_outcome(seen)
}

test "a busy session on each small plan agrees with the model" {
  var rng = random.new(1)
  seen = busy_session(each(sample_texts[2..]), 20_000, edit rng)
  expect seen.count(change => change is :released) > 100
}

test "a busy session on any plan agrees with the model" (seed: u32) {
  var rng = random.new(seed)
  _ = busy_session(random_plan_text(edit rng), 200, edit rng)
}

fn expect_every_overlap_outcome(seen: [Change]) {
  expect_every_outcome(seen)
  expect seen.any(change => change is :fault(:passed_at_stop(_, _)))
  expect seen.any(change => change is :fault(:occupied_in_overlap(_, _)))
  var ways = Set<Text>()
  for at in 1..seen.size - 1 {
    match seen[at - 1..at + 2] {
      [:ran_on(_), :overlap_freed(_), _] => ways.add("onward")
      [_, :overlap_freed(_), :released] => ways.add("release")
      [_, :overlap_freed(_), _] => ways.add("countdown")
      else => {}
    }
  }

  expect ways.size == 3
}

test "a long session with overlaps agrees with the model, and frees them in every way" {
  var rng = random.new(1)
  expect_every_overlap_outcome(busy_session(overlaps_text, 30_000, edit rng))
}

test "sessions on random plans with overlaps agree with the model, and free them in every way" {
  var rng = random.new(1), seen = List<Change>()
  for _ in 0..200 {
    text = with_random_overlaps(random_plan_text(edit rng), edit rng)
    seen += busy_session(text, 300, edit rng)
  }

  expect_every_overlap_outcome(seen)
}

test "a busy session on any plan with overlaps agrees with the model" (seed: u32) {
  var rng = random.new(seed)
  _ = busy_session(with_random_overlaps(random_plan_text(edit rng), edit rng), 200, edit rng)
}
