// A slow, plain way to list the routes of a valid plan: it walks every path. It reads the plan's
// text itself, and calls nothing of the library's. Past the end of a track, the section is "".

pub data Points { name: Text, toe: Text, normal: Text, reverse: Text }
pub data Post { name: Text, from: Text, to: Text }

pub data Survey {
  sections: List<Text> = [],
  joints: List<(Text, Text)> = [],
  switches: Map<Text, Points> = Map(),  // The key is the section.
  signals: List<Post> = [],
  overlaps: Map<Text, List<Text>> = Map(),  // The key is the signal.
}

pub data Line { entry: Text, exit: Text, approach: Text, path: List<Text>, beyond: Text }

pub fn Survey.of(text: Str) -> Survey {
  var survey = Survey {}
  for line in text.lines() {
    words = line.words().map(word => Text(word))
    match words {
      ["track", ..] => for at in 1..words.size {
        survey.sections.push_unique(words[at])
        if at > 1 {
          survey.joints += [(words[at - 1], words[at]), (words[at], words[at - 1])]
        }
      }
      ["switch", name, _, section, _, toe, _, normal, _, reverse] => {
        survey.switches[section] = Points { name, toe, normal, reverse }
      }
      ["signal", name, _, from, _, to] => survey.signals.push(Post { name, from, to })
      ["signal", name, _, from] => survey.signals.push(Post { name, from, to: "" })
      ["overlap", signal, ..] => survey.overlaps[signal] = copy words[2..]
      else => {}
    }
  }

  survey
}

// Whether the switch in `section` has to lie reverse to reach `neighbor`. It's none if there's no
// switch, or if either way will do.
pub fn Survey.needs_reverse(self, section: Str, neighbor: Str) -> Bool? {
  points = try @switches.get(section)
  if neighbor == points.toe { none } else { neighbor == points.reverse }
}

// Returns the sections whose switches the line needs reverse.
pub fn Survey.reversed_for(self, line: Line) -> List<Text> {
  walk = [line.approach] + line.path + [line.beyond]
  var reversed = List<Text>()
  for at, section in line.path {
    if [walk[at], walk[at + 2]].any(other => @needs_reverse(section, other) == true) {
      reversed.push(section)
    }
  }

  reversed
}

pub fn Survey.overlap_of(self, line: Line) -> List<Text> { @overlaps.get(line.exit) else [] }

// Returns the sections whose switches the line's overlap locks, and whether each lies reverse.
pub fn Survey.overlap_switches(self, line: Line) -> Map<Text, Bool> {
  walk = line.path.last_items(1) + @overlap_of(line)
  var needs = Map<Text, Bool>()
  for at in 1..walk.size {
    for other in walk[at - 1..at] + walk[at + 1..].first_items(1) {
      if @needs_reverse(walk[at], other) is some(is_reverse) { needs[walk[at]] = is_reverse }
    }
  }

  needs
}

// Returns where a train can go next, normal before reverse.
pub fn Survey.ways_on(self, from: Str, here: Str) -> List<Text> {
  if @switches.get(here) is some(points) {
    return if from == points.toe { [points.normal, points.reverse] } else { [points.toe] }
  }

  onward = @joints.filter(((a, b)) => a == here and b != from).map(joint => Text(joint.1))
  if onward.is_empty() { [""] } else { onward }
}

// Returns every way to carry a walk on until it has just passed a signal, normal before reverse.
fn Survey.walks(self, walk: List<Text>) -> List<List<Text>> {
  (from, here) = (walk[walk.size - 2], walk[walk.size - 1])
  if walk.size > 2 and @signals.any(post => post.from == from and post.to == here) { return [walk] }
  for at in 0..walk.size - 2 {
    if walk[at] == from and walk[at + 1] == here { return [] }  // It's going around in circles.
  }

  if here == "" { return [] }
  @ways_on(from, here).flat_map(next => @walks(walk + [next]))
}

// Returns the first of the shortest paths between two signals. It only doubles back if all do.
pub fn Survey.line(self, entry: Post, exit: Post) -> Line? {
  walks = @walks([entry.from, entry.to]).filter(each => each.last_items(2) == [exit.from, exit.to])
  lines = walks.map(walk => {
    path = copy walk[1..walk.size - 1]
    Line { entry: entry.name, exit: exit.name, approach: entry.from, path, beyond: exit.to }
  })

  lines.min_by(line => (line.doubles_back(), line.path.size))
}

pub fn Line.doubles_back(self) -> Bool { Set.of(@path).size < @path.size }

// Returns all the routes that can be requested.
pub fn Survey.lines(self) -> List<Line> {
  @signals
    .flat_map(entry => @signals.filter_map(exit => @line(entry, exit)))
    .filter(line => not line.doubles_back())
}
