import random
import ./samples { random_plan_text, sample_texts, station }
import ./survey { Survey }

fn step_text(step: Step) -> Text {
  if step.setting is some(setting) {
    "{step.section}:{setting.switch}:{setting.position.name}"
  } else {
    step.section
  }
}

fn path(plan: Plan, entry: Str, exit: Str) -> Text {
  Route.find(plan, RouteName { entry, exit }).steps.map(step => step_text(step)).join(" ")
}

fn beyond(entry: Str, exit: Str) -> Text? {
  Route.find(station(), RouteName { entry, exit }).beyond.map(step => step_text(step))
}

test "the station has exactly these routes" {
  plan = station()
  var found = List<Text>()
  for entry, _ in plan.signals {
    for exit, _ in plan.signals {
      steps = path(plan, entry, exit) catch :not_next { continue }
      found.push("{entry}-{exit} {steps}")
    }
  }

  expect found == [
    "Home-MainEast J1:P1:normal Main",
    "Home-LoopEast J1:P1:reverse Loop",
    "MainEast-Away J2:P2:normal J3:P3:normal East",
    "MainEast-Buffer J2:P2:normal J3:P3:reverse Bay",
    "LoopEast-Away J2:P2:reverse J3:P3:normal East",
    "LoopEast-Buffer J2:P2:reverse J3:P3:reverse Bay",
    "Back-MainWest J3:P3:normal J2:P2:normal Main",
    "Back-LoopWest J3:P3:normal J2:P2:reverse Loop",
    "BayWest-MainWest J3:P3:reverse J2:P2:normal Main",
    "BayWest-LoopWest J3:P3:reverse J2:P2:reverse Loop",
    "MainWest-Out J1:P1:normal West",
    "LoopWest-Out J1:P1:reverse West",
  ]
}

test "a route knows the sections before and after it" {
  expect Route.find(station(), RouteName { entry: "Home", exit: "LoopEast" }).approach == "West"
  expect beyond("Home", "LoopEast") == "J2:P2:reverse"
  expect beyond("MainEast", "Away") == "Beyond"
  expect beyond("MainEast", "Buffer") is none
}

test "an unknown signal is named" {
  expect path(station(), "Nope", "Away") fails :unknown_signal("Nope")
  expect path(station(), "Home", "Nope") fails :unknown_signal("Nope")
}

// A line of loops with no signals between them, which has 2 to the power of `count` paths.
fn loops(count: Int, normal_side: Str) -> Plan {
  ends = "delay 1s\ntrack W T0\nsignal In from W to T0\nsignal Out ends T{count}\n"
  Plan.parse(ends + loop_lines(count, normal_side))
}

fn loop_lines(count: Int, normal_side: Str) -> Text {
  var text = ""
  for n in 0..count {
    text.add("track T{n} A{n} N{n} {normal_side} B{n} T{n + 1}\ntrack A{n} R{n} B{n}\n")
    last = if normal_side.is_empty() { "N{n}" } else { "{normal_side}" }
    text.add("switch PA{n} in A{n} toe T{n} normal N{n} reverse R{n}\n")
    text.add("switch PB{n} in B{n} toe T{n + 1} normal {last} reverse R{n}\n")
  }

  text
}

test "of two paths the search takes the shorter, and then the normal one" {
  expect path(loops(1, "Extra"), "In", "Out") == "T0 A0:PA0:reverse R0 B0:PB0:reverse T1"
  expect path(loops(1, ""), "In", "Out") == "T0 A0:PA0:normal N0 B0:PB0:normal T1"
}

test "a plan with very many paths is searched at once" {
  expect Route.find(loops(100, ""), RouteName { entry: "In", exit: "Out" }).steps.size == 401
}

test "a route can't come back through its own switch" {
  balloon = """
    delay 1s
    track W J A B J
    switch P in J toe W normal A reverse B
    signal In from W to J
    signal Out from J to W
    """
  expect path(Plan.parse(balloon), "In", "Out") fails :doubles_back
}

test "very many paths that all double back are refused at once" {
  var text = "delay 1s\ntrack W T0\nsignal In from W to T0\nsignal Out from T0 to W\n"
  text.add(loop_lines(100, ""))
  text.add("track T100 K L1 L2 K\nswitch PK in K toe T100 normal L1 reverse L2\n")
  expect path(Plan.parse(text), "In", "Out") fails :doubles_back
}

test "a shorter way around a reversing loop doesn't hide the route" {
  wye = """
    delay 1s
    track W A C1 C2 C3 C4 C5 C6 C7 B E
    track A Y K L1 L2 K
    track B Y
    switch PA in A toe W normal C1 reverse Y
    switch PB in B toe E normal C7 reverse Y
    switch PY in Y toe K normal A reverse B
    switch PK in K toe Y normal L1 reverse L2
    signal In from W to A
    signal Out from B to E
    """
  expect path(Plan.parse(wye), "In", "Out") == "A:PA:normal C1 C2 C3 C4 C5 C6 C7 B:PB:normal"
}

test "the search ends on a ring, with a signal or without" {
  ring = """
    delay 1s
    track W J A B J
    switch P in J toe A normal B reverse W
    signal In from W to J
    signal Stop ends W
    """
  expect path(Plan.parse(ring), "In", "Stop") fails :not_next
  expect path(Plan.parse(ring + "\nsignal S from A to B"), "S", "S") == "B J:P:normal A"
}

fn surveyed_step(survey: Survey, section: Str, is_reverse: Bool?) -> Step {
  points = survey.switches.get(section) else return Step { section }
  position: Position = if (is_reverse else return Step { section }) { :reverse } else { :normal }
  Step { section, setting: Setting { switch: points.name, position } }
}

fn compare_with_survey(text: Str) {
  (plan, survey) = (Plan.parse(text), Survey.of(text))
  for entry in survey.signals {
    for exit in survey.signals {
      name = RouteName { entry: entry.name, exit: exit.name }
      match survey.line(entry, exit) {
        none => expect Route.find(plan, name) fails :not_next
        some(line) if line.doubles_back() => expect Route.find(plan, name) fails :doubles_back
        some(line) => {
          (route, reversed) = (Route.find(plan, name), survey.reversed_for(line))
          beyond = surveyed_step(survey, line.beyond, survey.needs_reverse(line.beyond, exit.from))
          expect route.approach == line.approach
          expect route.steps
            == line.path.map(each => surveyed_step(survey, each, reversed.has(each)))
          expect route.beyond == if line.beyond == "" { none } else { beyond }
        }
      }
    }
  }
}

test "on each sample plan, the search agrees with a walk of every path" {
  compare_with_survey(each(sample_texts))
}

test "on any plan, the search agrees with a walk of every path" (seed: u32) {
  var rng = random.new(seed)
  for _ in 0..10 { compare_with_survey(random_plan_text(edit rng)) }
}

test "on larger plans where many paths double back, the search agrees with a walk of every path" {
  var rng = random.new(1)
  for _ in 0..1000 { compare_with_survey(random_plan_text(edit rng, extra: 7)) }
}
