// Drives random sessions, which session.tests checks after every action.
import random
import ./event { Change }
import ./samples {
  overlaps_text, random_plan_text, sample_texts, small_texts, station_text, with_random_overlaps,
}
import ./session { Action, Session }

test "any session on a sample plan agrees with the model" (actions: List<Action>) {
  for text in sample_texts {
    var session = Session.new(text)
    for action in actions { session.act(action) }
  }
}

// Mostly picks a route that's set, and mostly empties sections, so that the plan stays in use.
fn Session.busy_action(self, edit rng: random.Rng) -> Action {
  any_line = u8(rng.below(@lines.size))
  line = u8(rng.choice(@model.bookings.filter_map(each => @lines.find(each.line))) else any_line)
  sections = @model.survey.sections
  number = u8(rng.below(sections.size))
  overlap = @model.survey.overlap_of(@line(line)).filter_map(section => sections.find(section))
  match rng.below(24) {
    0..=2 => :request(any_line)
    3 => :cancel(line)
    4..=5 => :reset(line)
    6..=10 => :front(line)
    11..=13 => :rear(line)
    14 => :toggle(number)
    15..=17 if @model.occupied.has(sections[number]) => :toggle(number)
    18..=19 if not @line(line).path.has(@line(line).approach) => :approach(line)
    20 => :request(line)
    21 if not overlap.is_empty() => :toggle(u8(overlap[rng.below(overlap.size)]))
    else => :wait(u8(rng.below(5) * 30))
  }
}

// With overlaps, a busy session is nearly always stuck on a fault or a stray train. This clears
// those away, and sets onward routes.
fn Session.helpful_action(self, edit rng: random.Rng) -> Action {
  var actions: List<Action> = [:request(u8(rng.below(@lines.size)))]
  for number, section in @model.survey.sections {
    if @model.occupied.has(section)
        and not @model.bookings.any(each => each.is_sound() and each.under.has(section)) {
      actions.push(:toggle(u8(number)))
    }
  }

  for booking in @model.bookings {
    if booking.is_settling or booking.overlap_ends_at() is not none { actions.push(:wait(60)) }
    for number, line in @lines {
      if line == booking.line and booking.is_faulty { actions.push(:reset(u8(number))) }
      if line.entry == booking.line.exit { actions.push(:request(u8(number))) }
    }
  }

  actions[rng.below(actions.size)]
}

// Returns all that happened in the session.
fn busy_session(text: Str, length: Int, edit rng: random.Rng) -> List<Change> {
  var session = Session.new(text)
  if session.lines.is_empty() { return [] }
  has_overlaps = not session.model.survey.overlaps.is_empty()
  for _ in 0..length {
    is_helped = has_overlaps and rng.below(2) == 0
    session.act(
      if is_helped { session.helpful_action(edit rng) } else { session.busy_action(edit rng) }
    )
  }

  session.seen
}

fn expect_every_outcome(seen: [Change]) {
  expect seen.count(change => change is :released) > 500
  expect seen.any(change => change is :held_for_approach(_, _))
  expect seen.any(change => change is :held_for_doubt(_, _))
  expect seen.any(change => change is :set_again)
  expect seen.any(change => change is :held_at_track_end(_, _))
  expect seen.any(change => change is :fault(:occupied_early(_)))
  expect seen.any(change => change is :fault(:emptied_early(_)))
  expect seen.any(change => change is :fault(:emptied_ahead(_)))
  expect seen.any(change => change is :fault(:occupied_again(_)))
  expect seen.any(change => change is :fault(:unsettled(_)))
}

test "a long, busy session agrees with the model, and meets every kind of fault" {
  var rng = random.new(1)
  expect_every_outcome(busy_session(station_text, 60_000, edit rng))
}

test "sessions on many random plans agree with the model, and meet every kind of fault" {
  var rng = random.new(1), seen = List<Change>()
  for _ in 0..200 {
    seen += busy_session(random_plan_text(edit rng), 300, edit rng)
  }

  expect_every_outcome(seen)
}

// The two stations have longer sessions of their own, which expect more than a small plan can give.
test "a busy session on each small plan agrees with the model" {
  var rng = random.new(1)
  seen = busy_session(each(small_texts), 20_000, edit rng)
  expect seen.count(change => change is :released) > 100
}

test "a busy session on any plan agrees with the model" (seed: u32) {
  var rng = random.new(seed)
  _ = busy_session(random_plan_text(edit rng), 200, edit rng)
}

fn expect_every_overlap_outcome(seen: [Change]) {
  expect_every_outcome(seen)
  expect seen.any(change => change is :fault(:passed_at_stop(_, _)))
  expect seen.any(change => change is :fault(:occupied_in_overlap(_, _)))
  var ways = Set<Text>()
  for at in 1..seen.size - 1 {
    match seen[at - 1..at + 2] {
      [:ran_on(_), :overlap_freed(_), _] => ways.add("onward")
      [_, :overlap_freed(_), :released] => ways.add("release")
      [_, :overlap_freed(_), _] => ways.add("countdown")
      else => {}
    }
  }

  expect ways.size == 3
}

test "a long session with overlaps agrees with the model, and frees them in every way" {
  var rng = random.new(1)
  expect_every_overlap_outcome(busy_session(overlaps_text, 30_000, edit rng))
}

test "sessions on random plans with overlaps agree with the model, and free them in every way" {
  var rng = random.new(1), seen = List<Change>()
  for _ in 0..200 {
    text = with_random_overlaps(random_plan_text(edit rng), edit rng)
    seen += busy_session(text, 300, edit rng)
  }

  expect_every_overlap_outcome(seen)
}

test "a busy session on any plan with overlaps agrees with the model" (seed: u32) {
  var rng = random.new(seed)
  _ = busy_session(with_random_overlaps(random_plan_text(edit rng), edit rng), 200, edit rng)
}
