// What the tests of several modules share.
import random
import ./plan { Plan }
import ./survey { Survey }

pub const station_text: Str = embed "../examples/station.plan"

pub fn station() -> Plan { Plan.parse(station_text) }

pub const overlaps_text: Str = embed "../examples/overlaps.plan"

pub const cut_short: Str = "a name can't contain #, and a comment needs a space before it"

// The route S-S ends in its own approach, and the section beyond it is its own first.
pub const ring_text: Str = """
  delay 2m
  track A B C A
  signal S from C to A
  """

// The routes S-T and V-U have one section each, and meet head on where T and U stand.
pub const back_to_back_text: Str = """
  delay 2m
  track A B C D
  signal S from A to B
  signal T from B to C
  signal EastEnd ends D
  signal V from D to C
  signal U from C to B
  signal WestEnd ends A
  """

// The only route has one section, where the track ends.
pub const stub_text: Str = """
  delay 2m
  track A B
  signal S from A to B
  signal End ends B
  """

// The route In-Turn holds J normal, and a train can only run on from it with J reverse.
pub const balloon_text: Str = """
  delay 2m
  track W J A B J
  switch P in J toe W normal A reverse B
  signal In from W to J
  signal Turn from B to J
  signal Out from J to W
  """

pub const small_texts: List<Text> = [ring_text, back_to_back_text, stub_text, balloon_text]

pub const sample_texts: List<Text> = [Text(station_text), Text(overlaps_text)] + small_texts

// Returns a valid plan of up to nine sections, which are joined and signaled at random. `extra`
// adds that many sections, and makes signals rarer.
pub fn random_plan_text(edit rng: random.Rng, extra: Int = 0) -> Text {
  count = 2 + rng.below(8) + extra
  var text = "delay 2m\n", neighbors = List.filled(count, List<Int>())
  for _ in 0..count + rng.below(3 * count) {
    (a, b) = (rng.below(count), rng.below(count))
    if a == b or neighbors[a].has(b) or neighbors[a].size == 3 or neighbors[b].size == 3 {
      continue
    }

    neighbors[a].push(b)
    neighbors[b].push(a)
    text.add("track T{a} T{b}\n")
  }

  signal_odds = 2 + rng.below(4) + extra
  for a, edit joined in neighbors {
    text.add("track T{a}\n")
    rng.shuffle(edit joined)
    if joined is [toe, normal, reverse] {
      text.add("switch P{a} in T{a} toe T{toe} normal T{normal} reverse T{reverse}\n")
    }

    if joined.size <= 1 and rng.below(4) > 0 { text.add("signal E{a} ends T{a}\n") }
    for b in joined {
      if rng.below(signal_odds) == 0 { text.add("signal S{a}_{b} from T{a} to T{b}\n") }
    }
  }

  text
}

// Gives most of a plan's signals an overlap, of any length that they can have.
pub fn with_random_overlaps(take text: Text, edit rng: random.Rng) -> Text {
  survey = Survey.of(text)
  for signal in survey.signals {
    var overlap = List<Text>(), from = signal.from, here = signal.to
    while here != "" and not overlap.has(here) and rng.below(3) > 0 {
      overlap.push(here)
      next = rng.choice(survey.ways_on(from, here)) else panic("there's always a way, or an end")
      from = here
      here = next
      if survey.signals.any(post => post.from == from and post.to == here) { break }
    }

    if not overlap.is_empty() { text.add("overlap {signal.name} {overlap.join(" ")}\n") }
  }

  text
}
