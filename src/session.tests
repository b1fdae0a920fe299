// Plays each action on both the interlocking and the model, and checks that they and the panel
// agree. It also checks for some harms that must never happen, whatever the model says.
import ./event { Change, Event }
import ./interlocking { Interlocking }
import ./model { Booking, Model, delay_seconds }
import ./panel { Panel }
import ./plan { Plan }
import ./route { RouteName }
import ./survey { Line, Survey }

// A number picks a line or a section of whatever plan is in use. `front` and `rear` move a train
// properly, so that sessions get to the ends of routes. `approach` toggles the section in front of
// a line's signal.
pub type Action =
  | request(line: u8)
  | cancel(line: u8)
  | reset(line: u8)
  | front(line: u8)
  | rear(line: u8)
  | approach(line: u8)
  | toggle(section: u8)
  | wait(seconds: u8)

pub data Session {
  tower: Interlocking,
  model: Model,
  lines: List<Line>,
  panel: Panel = Panel {},
  seen: List<Change> = [],
  straddled: List<Line> = [],  // A train may have lain across each one's signal since it entered.
  spent: Set<RouteName> = Set(),  // Each has had a train or a fault, and isn't yet released.
  stirred_at: Map<Text, Int> = Map(),  // When each section of an overlap last changed while unheld.
  held_until: Map<RouteName, Int> = Map(),  // When the delay of each route's last cancel is over.
}

pub fn Session.new(text: Str) -> Session {
  survey = Survey.of(text)
  Session {
    tower: Interlocking.new(Plan.parse(text)),
    lines: survey.lines(),
    model: Model { survey },
  }
}

pub fn Session.line(self, number: u8) -> Line { @lines[Int(number) % @lines.size] }

fn Session.booking(self, number: u8) -> Booking? {
  line = @line(number)
  @model.bookings.first_where(each => each.line == line)
}

fn name_of(line: Line) -> RouteName { RouteName { entry: line.entry, exit: line.exit } }

fn Session.toggle(edit self, section: Text?) -> List<Event>? {
  name = section else return []
  if @panel.overlaps.has(name) and not @panel.holders.has(name) { @stirred_at[name] = @model.now }
  @model.toggle(name)
  @tower.detect(name, @model.occupied.has(name))
}

fn Session.send(edit self, action: Action) -> List<Event>? {
  match action {
    :request(line) => @tower.request(name_of(@line(line)))
    :cancel(line) => @tower.cancel(name_of(@line(line)))
    :reset(line) => @tower.reset(name_of(@line(line)))
    :front(line) => @toggle(@booking(line)?.ahead.first())
    :rear(line) => {
      booking = @booking(line) else return []
      @toggle(if @model.occupied.has(booking.tail) { booking.tail } else { booking.under.first() })
    }
    :approach(line) => @toggle(@line(line).approach)
    :toggle(number) => @toggle(@model.survey.sections[Int(number) % @model.survey.sections.size])
    :wait(seconds) => {
      @model.wait(seconds)
      @tower.wait(Duration.from_seconds(seconds))
    }
  }
}

pub fn Session.act(edit self, action: Action) {
  is_accepted = match action {
    :request(line) => @model.request(@line(line))
    :cancel(line) => @model.cancel(@line(line))
    :reset(line) => @model.reset(@line(line))
    else => true
  }

  was_occupied = @model.occupied
  events = @send(action) catch _ { none }
  expect (events is not none) == is_accepted
  for event in events else [] {
    @panel.read(event)
    @seen.push(event.change)
  }

  @check_tails(events else [])
  @check_cancels(action, events else [])
  @check_overlaps(events else [])

  // No route recovers while a detector that gave it a fault is still changing.
  for (section, route) in @panel.blamed {
    expect was_occupied.has(section) == @model.occupied.has(section) or @panel.faulty.has(route)
  }

  @model.bookings.retain(booking => not booking.held.is_empty())
  @compare()
}

// Whatever the rules for faults are, only a reset frees any of a route while its train is still in
// front of the signal. A detector that's known to be bad never shows that the train has left there.
fn Session.check_tails(edit self, events: [Event]) {
  for event in events {
    line = @lines.first_where(each => name_of(each) == event.route) else panic("no such route")
    match event.change {
      :entered(section) if section == line.path[0] => @straddled.push(line)
      :reset(_) => @straddled.retain(each => each != line)
      :freed(_) | :held_at_track_end(_, _) if @straddled.has(line) => {
        expect not @model.occupied.has(line.approach)
        @straddled.retain(each => each != line)
      }
      else => {}
    }
  }

  @straddled.retain(line => @model.occupied.has(line.approach) or @panel.blames(line.approach))
}

// Whatever the rules for setting a route again are, only its own request turns a signal green, and
// never after a train or a fault. Nor does any order of commands cut a cancel's delay short, unless
// the train takes the route. A bad detector in front of the signal may hide a train, so it's owed
// the delay too.
fn Session.check_cancels(edit self, action: Action, events: [Event]) {
  if action is :cancel(line) and not events.is_empty() and @panel.blames(@line(line).approach) {
    @held_until[name_of(@line(line))] = @model.now + delay_seconds
  }

  for event in events {
    route = event.route
    match event.change {
      :signal_green => {
        expect action is :request(line) and name_of(@line(line)) == route
        expect not @spent.has(route)
      }
      :held_for_approach(_, _) | :held_for_doubt(_, _) =>
        @held_until[route] = @model.now + delay_seconds
      :entered(_) => {
        @spent.add(route)
        _ = @held_until.swap_remove(route)
      }
      :fault(_) => @spent.add(route)
      :freed(_) => if @held_until.get(route) is some(end) { expect @model.now >= end }
      :released => _ = @spent.swap_remove(route)
      else => {}
    }
  }
}

// Whatever the rules for faults are, once something stirs in an overlap with no route to explain
// it, no train is sent there and the overlap stays locked, until it has been still for the delay. A
// fault there says truly which way the detector changed.
fn Session.check_overlaps(edit self, events: [Event]) {
  for event in events {
    match event.change {
      :fault(:occupied_in_overlap(section, _)) => expect @model.occupied.has(section)
      :fault(:emptied_in_overlap(section, _)) => expect not @model.occupied.has(section)
      :reserved(sections) => expect sections.all(section => not @stirred_at.has(section))
      :overlap_freed(steps) => for step in steps {
        if @stirred_at.swap_remove(step.section) is some(at) {
          expect @model.now >= at + delay_seconds
        }
      }
      else => {}
    }
  }
}

fn Session.compare(self) {
  for section in @model.survey.sections {
    holder =
      @model.bookings.first_where(each => each.held.has(section)).map(each => name_of(each.line))
    expect @tower.holder(section) == holder and @panel.holders.get(section) == holder
    keeper =
      @model.bookings.first_where(each => each.overlap.has(section)).map(each => name_of(each.line))
    expect @tower.overlap_holder(section) == keeper and @panel.overlaps.get(section) == keeper
    expect (@tower.suspected_by(section) is not none)
      == @model.bookings.any(each => each.suspects.has(section))
    expect (@tower.position_in(section) == :reverse) == @model.reversed.has(section)
  }

  for section, points in @model.survey.switches {
    expect @panel.reversed.has(points.name) == @model.reversed.has(section)
    is_locked = @model.is_locked(section)
    expect @panel.locked.has(points.name) == is_locked and @tower.is_locked(section) == is_locked
  }

  green = Set.of(@model.bookings.filter(each => each.is_green).map(each => Text(each.line.entry)))
  expect Set.of(@tower.plan.signals.keys().filter(signal => @tower.is_green(signal))) == green
  expect @panel.green == green
  expect @tower.occupied == @model.occupied
  expect @tower.locks.map(lock => lock.phase is :faulty)
    == @model.bookings.map(each => each.is_faulty)
  expect @panel.faulty
    == Set.of(@model.bookings.filter(each => each.is_faulty).map(each => name_of(each.line)))
  expect @tower.locks.map(lock => lock.time_left()?.seconds())
    == @model.bookings.map(each => each.ends_at.map(end => end - @model.now))
  expect @tower.locks.map(lock => if lock.overlap is :ending(left) { left.seconds() } else { none })
    == @model.bookings.map(each => each.overlap_ends_at().map(end => end - @model.now))
}
