import ./samples { cut_short, overlaps_text, ring_text, station, station_text }

fn problem(text: Str) -> Text {
  _ = Plan.parse(text) catch e { return "{e}" }
  "accepted"
}

const fork = "delay 1s\ntrack A J B\ntrack J C\n"
const switch_line = "switch P in J toe A normal B reverse C\n"

test "reads the sample station" {
  plan = station()
  expect plan.delay == 2m
  expect plan.neighbors.size == 10 and plan.neighbors["J1"] == ["West", "Main", "Loop"]
  expect plan.switches["J2"] == Switch { name: "P2", toe: "J3", normal: "Main", reverse: "Loop" }
  expect plan.signals["Buffer"] == Signal { from: "Bay", to: none }
  expect plan.signal_between("West", "J1") == "Home"
  expect plan.signal_between("J1", "West") is none
}

test "lines can come in any order, with comments, CR LF and a byte-order mark" {
  plan = Plan.parse("\u{feff}signal S from A to B # west\r\n\r\n\ttrack A  B\r\ndelay 1m30s")
  expect plan.delay == 90s and plan.signal_between("A", "B") == "S"
}

test "wherever a # is put in a plan, it comments out whole words or is a mistake on its line" {
  var lines = overlaps_text.lines().filter(line => not line.is_blank() and not line.contains("#"))
  if each(false, true) { lines.reverse() }
  for at, line in lines {
    above = lines[..at].map(other => "{other}\n").join("")
    below = lines[at + 1..].join("\n")
    for cut in 0..=line.size {
      kept = line[..cut]
      outcome = problem("{above}{kept}#{line[cut..]}\n{below}")
      if kept.is_empty() or kept.ends_with(" ") {
        expect outcome == problem("{above}{kept}\n{below}")
      } else {
        expect outcome == "line {at + 1}: {cut_short}"
      }
    }
  }
}

test "a malformed line is refused with its form" {
  expect problem("\nbridge A") == "line 2: expected delay, track, switch, signal or overlap"
  expect problem("track") == "line 1: expected track SECTION SECTION ..."
  expect problem("delay") == "line 1: expected delay DURATION"
  expect problem("switch P in J").starts_with("line 1: expected switch NAME in")
  expect problem("signal S A B").starts_with("line 1: expected signal NAME from")
}

test "the message for a misspelled overlap line lists that word, even in a plan with no overlaps" {
  expect problem("{station_text}overlpa MainEast J2")
    == "line 32: expected delay, track, switch, signal or overlap"
}

test "of several mistakes, the tracks' comes first, and an overlap's last" {
  (rest, message) = each(
    ("signal S from A to Q\nbridge#1\ntrack A A", "line 3: {cut_short}"),
    ("signal S from A to Q\ntrack A A", "line 3: A can't join itself"),
    ("signal S from A to Q\ntrack A B", "line 2: A doesn't join Q"),
    ("signal S from A to B\ntrack A B", "the plan needs a delay, such as: delay 2m"),
    ("signal S from A to B\ntrack A B\ndelay 2m", "line 1: there's no signal X"),
  )
  expect problem("overlap X B\n{rest}") == message
}

test "a # after a line's first word is reported only when that line's turn comes" {
  expect problem("signal S#1 ends A\ntrack A A") == "line 2: A can't join itself"
  expect problem("overlap S#1 A\ntrack A") == "the plan needs a delay, such as: delay 2m"
}

test "a plan has one delay, which is more than zero" {
  expect problem("") == "the plan needs a delay, such as: delay 2m"
  expect problem("delay soon") == "line 1: expected a delay such as 90s or 2m"
  expect problem("delay {each("0s", "-1s")}") == "line 1: the delay has to be more than zero"
  expect problem("delay 1s\ndelay 1s") == "line 2: the delay is given twice"
}

test "tracks have to fit together" {
  expect problem("track A A") == "line 1: A can't join itself"
  expect problem("track A B A") == "line 1: B already joins A"
  expect problem(fork) == "J joins three sections, so it needs a switch"
  expect problem(fork + "track D J")
    == "line 4: J joins more than three sections: give each switch its own section"
}

test "a switch has to match its section's three neighbors" {
  expect problem(fork + switch_line) == "accepted"
  expect problem(fork + "switch P in K toe A normal B reverse C")
    == "line 4: no track has a section K"
  expect problem(fork + switch_line.replace(each(" A", " B", " C"), " D"))
    == "line 4: J doesn't join D"
  (repeated, dropped) = each((" A", " B"), (" A", " C"), (" B", " C"))
  expect problem(fork + switch_line.replace(dropped, repeated))
    == "line 4: toe, normal and reverse have to be three different sections"
  expect problem(fork + switch_line + switch_line) == "line 5: there's already a switch P"
  expect problem(fork + switch_line + switch_line.replace("P", "Q"))
    == "line 5: J already has a switch"
}

test "a signal has to stand alone at a joint, or at the end of a track" {
  line = "delay 1s\ntrack A B C\nsignal S from A to B\n"
  expect problem(line + "signal T from B to A\nsignal U ends A") == "accepted"
  expect problem(line + "signal S from B to C") == "line 4: there's already a signal S"
  expect problem(line + "signal T from A to B") == "line 4: signal S already stands there"
  expect problem(line + "signal T from A to C") == "line 4: A doesn't join C"
  expect problem(line + "signal T ends B") == "line 4: B isn't the end of a track"
  expect problem(line + "signal T ends D") == "line 4: no track has a section D"
}

fn overlap_of(signal: Str) -> List<Text> {
  Plan.parse(overlaps_text).overlaps[signal].map(step => {
    setting = step.setting else return step.section
    "{step.section} {setting.switch} {setting.position.name}"
  })
}

test "an overlap sets its switches, apart from one that its last section enters at the toe" {
  expect overlap_of("MainEast") == ["J2 P2 normal", "J3"]
  expect overlap_of("LoopEast") == ["J2 P2 reverse", "J3 P3 normal", "East"]
  expect overlap_of("LoopWest") == ["J1 P1 reverse"]
}

test "an overlap has to be a train's way on from a signal, up to the next at most" {
  (rest, message) = each(
    ("", "expected overlap SIGNAL SECTION ..."),
    ("MainEast", "expected overlap SIGNAL SECTION ..."),
    ("Nowhere J2", "there's no signal Nowhere"),
    ("Buffer Bay", "signal Buffer ends a track, so nothing lies past it"),
    ("MainEast J3", "the overlap of signal MainEast has to begin with J2"),
    ("MainEast J2 Loop", "no train can run from Main through J2 to Loop"),
    ("MainEast J2 Main", "no train can run from Main through J2 to Main"),
    ("Away Beyond X", "no train can run from East through Beyond to X"),
    ("MainEast J2 J3 East Beyond", "the overlap passes signal Away"),
  )
  expect problem("{station_text}overlap {rest}") == "line 32: {message}"
  expect problem("overlap {rest}\n{station_text}") == "line 1: {message}"
}

test "a signal has one overlap, on any line, and it uses no section twice" {
  line = "overlap Away Beyond\n"
  expect problem(each(line + station_text, station_text + line)) == "accepted"
  expect problem(line + line + station_text) == "line 2: signal Away already has an overlap"
  expect problem("{ring_text}\noverlap S A B C") == "accepted"
  expect problem("{ring_text}\noverlap S A B C A") == "line 4: the overlap runs through A twice"
}

test "a damaged plan is read or refused, with no panic" (position: u16, new_byte: u8?) {
  var input = copy overlaps_text.bytes
  index = Int(position) % input.size
  if new_byte is some(byte) { input[index] = byte } else { input.truncate(index) }
  _ = problem(input.utf8_lossy())
}
