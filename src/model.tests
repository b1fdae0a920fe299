// Plays random sessions on the interlocking and on a plain model of SPEC.md and NOTES.md. The model
// has its own table of the station's routes, and calls nothing of the library's.
import random
import ./event { Event }
import ./interlocking { Interlocking }
import ./route { RouteName }
import ./samples { station }

// `reverse` lists the switch sections that the route needs reverse.
table Line     | entry: Str | exit: Str  | approach: Str | path: Str    | beyond: Str | reverse: Str {
  to_main      | "Home"     | "MainEast" | "West"        | "J1 Main"    | "J2"        | ""
  to_loop      | "Home"     | "LoopEast" | "West"        | "J1 Loop"    | "J2"        | "J1"
  main_away    | "MainEast" | "Away"     | "Main"        | "J2 J3 East" | "Beyond"    | ""
  loop_to_bay  | "LoopEast" | "Buffer"   | "Loop"        | "J2 J3 Bay"  | ""          | "J2 J3"
  back_to_loop | "Back"     | "LoopWest" | "East"        | "J3 J2 Loop" | "J1"        | "J2"
  bay_to_main  | "BayWest"  | "MainWest" | "Bay"         | "J3 J2 Main" | "J1"        | "J3"
  loop_out     | "LoopWest" | "Out"      | "Loop"        | "J1 West"    | "Far"       | "J1"
}

const sections: List<Text> = [
  "Far", "West", "J1", "Main", "Loop", "J2", "J3", "Bay", "East", "Beyond",
]

const delay_seconds = 120

type SectionNumber = Int where 0 <= it < 10

// `front` and `rear` move a train properly, so that sessions get to the ends of routes.
type Action =
  | request(Line)
  | cancel(Line)
  | reset(Line)
  | front(Line)
  | rear(Line)
  | toggle(SectionNumber)
  | wait(u8)

data Booking {
  line: Line,
  held: List<Text>,
  ahead: List<Text>,       // What the train has still to enter.
  under: List<Text> = [],  // What it's in, rearmost first.
  last_freed: Text = "",
  is_green: Bool = true,
  is_approached: Bool,
  is_faulty: Bool = false,
  is_settling: Bool = false,
  ends_at: Int? = none,
}

data Model {
  now: Int = 0,
  bookings: List<Booking> = [],
  occupied: Set<Text> = Set(),
  reversed: Set<Text> = Set(),
}

fn names(text: Str) -> List<Text> { text.words().map(word => Text(word)) }

fn Model.is_held(self, section: Str) -> Bool { @bookings.any(each => each.held.has(section)) }

fn Model.request(edit self, line: Line) -> Bool {
  path = names(line.path)
  if path.any(section => @occupied.has(section) or @is_held(section)) { return false }
  @reversed = @reversed.difference(Set.of(path)).union(Set.of(names(line.reverse)))
  is_approached = @occupied.has(line.approach)
  @bookings.push(Booking { line, held: path, ahead: path + names(line.beyond), is_approached })
  true
}

fn Model.cancel(edit self, line: Line) -> Bool {
  edit booking =
    @bookings.first_where(each => each.line == line and each.is_green) else return false
  booking.is_green = false
  if booking.is_approached { booking.ends_at = @now + delay_seconds } else { booking.held = [] }
  true
}

fn Model.reset(edit self, line: Line) -> Bool {
  edit booking =
    @bookings.first_where(each => each.line == line and each.is_faulty) else return false
  if booking.held[..booking.held.size - 1].any(section => @occupied.has(section)) { return false }
  booking.is_faulty = false
  booking.is_settling = true
  booking.ends_at = @now + delay_seconds
  true
}

fn Model.wait(edit self, seconds: Int) {
  @now += seconds
  @bookings.retain(booking => booking.ends_at is not some(end) or end > @now)
}

fn Model.toggle(edit self, section: Str) {
  is_occupied = not @occupied.has(section)
  if is_occupied { @occupied.add(section) } else { _ = @occupied.swap_remove(section) }
  is_explained = @is_held(section)
  for edit booking in @bookings {
    if is_occupied and section == booking.line.approach { booking.is_approached = true }
    if booking.is_faulty { continue }

    // In this station, a switch past an exit signal leads on from the loop only when it's reverse.
    is_in_line =
      not section.starts_with("J") or @reversed.has(section) == booking.line.path.ends_with("Loop")
    is_onward = section == booking.line.beyond
      and is_in_line
      and not booking.is_settling
      and (booking.under.has(section) or (is_occupied and booking.ahead == [section]))
    if booking.held.has(section) or is_onward {
      booking.is_green = false
      booking.ends_at = none
      booking.is_faulty = not booking.fits(section, is_occupied, @now)
    } else if is_occupied and section == booking.last_freed and not is_explained {
      booking.is_faulty = not booking.is_settling
    }
  }
}

fn Booking.fits(edit self, section: Str, is_occupied: Bool, now: Int) -> Bool {
  if @is_settling { return false }
  if is_occupied and @ahead.first() == section {
    @under.push(@ahead.remove(0))
  } else if not is_occupied and @under.size > 1 and @under[0] == section {
    @last_freed = @under.remove(0)
    @held.retain(each => each != section)
  } else if not is_occupied and section == "Bay" and @under == [section] {
    @is_settling = true
    @ends_at = now + delay_seconds
  } else {
    return false
  }

  true
}

// What a reader of the events alone would believe.
data Panel {
  holders: Map<Text, RouteName> = Map(),
  green: Set<Text> = Set(),
  reversed: Set<Text> = Set(),
}

fn Panel.read(edit self, event: Event) {
  match event.change {
    :reserved(reserved) => for section in reserved { @holders[section] = event.route }
    :freed(step) => expect @holders.swap_remove(step.section) == event.route
    :signal_green => @green.add(event.route.entry)
    :signal_stop => expect @green.swap_remove(event.route.entry)
    :switch_moved(setting) => {
      section = setting.switch.replace("P", "J")
      expect @reversed.has(section) == (setting.position == :normal)
      if setting.position == :reverse {
        @reversed.add(section)
      } else {
        _ = @reversed.swap_remove(section)
      }
    }
    else => {}
  }
}

type Session {
  tower: Interlocking,
  model: Model = Model {},
  panel: Panel = Panel {},
  events: List<Event> = [],
}

fn name_of(line: Line) -> RouteName { RouteName { entry: line.entry, exit: line.exit } }

fn Session.toggle(edit self, section: Text?) -> List<Event>? {
  name = section else return []
  @model.toggle(name)
  @tower.detect(name, @model.occupied.has(name))
}

fn Session.send(edit self, action: Action) -> List<Event>? {
  match action {
    :request(line) => @tower.request(name_of(line))
    :cancel(line) => @tower.cancel(name_of(line))
    :reset(line) => @tower.reset(name_of(line))
    :front(line) => @toggle(@model.bookings.first_where(each => each.line == line)?.ahead.first())
    :rear(line) => @toggle(@model.bookings.first_where(each => each.line == line)?.under.first())
    :toggle(number) => @toggle(sections[number])
    :wait(seconds) => {
      @model.wait(seconds)
      @tower.wait(Duration.from_seconds(seconds))
    }
  }
}

fn Session.act(edit self, action: Action) {
  is_accepted = match action {
    :request(line) => @model.request(line)
    :cancel(line) => @model.cancel(line)
    :reset(line) => @model.reset(line)
    else => true
  }

  events = @send(action) catch _ { none }
  expect (events is not none) == is_accepted
  for event in events else [] {
    @panel.read(event)
    @events.push(event)
  }

  @model.bookings.retain(booking => not booking.held.is_empty())
  @compare()
}

fn Session.compare(self) {
  for section in sections {
    holder =
      @model.bookings.first_where(each => each.held.has(section)).map(each => name_of(each.line))
    expect @tower.holder(section) == holder and @panel.holders.get(section) == holder
    expect (@tower.position_in(section) == :reverse) == @model.reversed.has(section)
  }

  green = Set.of(@model.bookings.filter(each => each.is_green).map(each => Text(each.line.entry)))
  expect Set.of(@tower.plan.signals.keys().filter(signal => @tower.is_green(signal))) == green
  expect @panel.green == green and @panel.reversed == @model.reversed
  expect @tower.occupied == @model.occupied
  expect @tower.locks.map(lock => lock.phase is :faulty)
    == @model.bookings.map(each => each.is_faulty)
}

test "any session agrees with the model" (actions: List<Action>) {
  var session = Session { tower: Interlocking.new(station()) }
  for action in actions { session.act(action) }
}

// Mostly picks a route that's set, and mostly empties sections, so that the station stays in use.
fn busy_action(model: Model, edit rng: random.Rng) -> Action {
  any_line = Line.all[rng.below(Line.all.size)]
  line = rng.choice(model.bookings)?.line else any_line
  number = rng.below(sections.size)
  match rng.below(20) {
    0..=2 => :request(any_line)
    3 => :cancel(line)
    4..=5 => :reset(line)
    6..=10 => :front(line)
    11..=13 => :rear(line)
    14 => :toggle(number)
    15..=17 if model.occupied.has(sections[number]) => :toggle(number)
    else => :wait(u8(rng.below(5) * 30))
  }
}

test "a long, busy session agrees with the model, and meets every kind of fault" {
  var session = Session { tower: Interlocking.new(station()) }, rng = random.new(1)
  for _ in 0..60_000 { session.act(busy_action(session.model, edit rng)) }

  seen = session.events.map(event => event.change)
  expect seen.count(change => change is :released) > 500
  expect seen.any(change => change is :held_for_approach(_, _))
  expect seen.any(change => change is :held_at_track_end(_, _))
  expect seen.any(change => change is :fault(:occupied_early(_)))
  expect seen.any(change => change is :fault(:emptied_early(_)))
  expect seen.any(change => change is :fault(:emptied_ahead(_)))
  expect seen.any(change => change is :fault(:occupied_again(_)))
  expect seen.any(change => change is :fault(:unsettled(_)))
}
