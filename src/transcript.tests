// What the commands should print, worked out by the model alone. The levels' solids have no names.
import ./level { Level }
import ./model { Spot, no_timing }

pub data Ledge { number: Int, left: Int, right: Int, y: Int }

pub fn Ledge.spot(self) -> Spot { :ledge(@left, @y) }

pub fn Ledge.extent(self) -> Text { "x {span(@left, @right)}, y {@y}" }

// A jump, as its takeoff is printed and as its whole row is.
pub data Row { takeoff: Text, text: Text, to: Spot, margin: Int }

// The lines that aren't blank, with one space between words, since columns are padded.
pub fn lines_of(output: Str) -> List<Text> {
  output.lines().filter(line => not line.is_blank()).map(line => line.words().list().join(" "))
}

pub fn ledges_of(level: Level) -> List<Ledge> {
  var ledges = List<Ledge>()
  for (left, y) in model.footholds(level) {
    if model.can_stand(level, left - 1, y) { continue }
    var right = left
    while model.can_stand(level, right + 1, y) { right += 1 }
    ledges.push(Ledge { number: ledges.size + 1, left, right, y })
  }

  ledges
}

pub fn name_of(level: Level, ledges: [Ledge], spot: Spot) -> Text {
  match spot {
    :ledge(_, _) => "ledge {ledges.first_where(ledge => ledge.spot() == spot)?.number else panic("no such ledge")}"
    :prize(id) | :fatal_prize(id) => level.prizes[id].name
  }
}

fn span(first: Int, last: Int) -> Text {
  if first == last { "{first}" } else { "{first}..{last}" }
}

fn signed(run: Int) -> Text {
  if run > 0 { "+{run}" } else { "{run}" }
}

pub fn positions(margin: Int) -> Text {
  if margin == no_timing { "no timing" } else { margin.with_noun("position", "positions") }
}

fn runs_of(level: Level) -> List<Int> {
  Set.of(level.run_speeds.flat_map(speed => [Int(speed), -speed])).keys().sorted()
}

fn strengths_of(level: Level) -> List<Int> {
  Set.of(level.jump_strengths.map(strength => Int(strength)) + [0]).keys().sorted()
}

pub fn styles_line(level: Level) -> Text {
  runs = runs_of(level).map(run => signed(run)).join(", ")
  strengths = strengths_of(level).map(strength => "{strength}").join(", ")
  "Jump styles considered: run {runs} with jump {strengths}, and no steering in the air."
}

pub fn prizes_along(level: Level, ledge: Ledge) -> List<Int> {
  var prizes = Set<Int>()
  for x in ledge.left..=ledge.right { model.add_prizes_at(level, x, ledge.y, edit prizes) }
  prizes.keys().sorted()
}

// Every jump from a ledge, apart from those that NOTES.md has `list` leave out.
pub fn rows_from(level: Level, ledges: [Ledge], from: Ledge) -> List<Row> {
  dull =
    [from.spot()] + prizes_along(level, from).flat_map(id => [Spot.prize(id), :fatal_prize(id)])
  var rows = List<Row>()
  for run in runs_of(level) {
    for strength in strengths_of(level) {
      hits = List.filled_by(
        from.right - from.left + 1,
        at => model.spots_hit(level, from.left + at, from.y, run, strength),
      )
      for first, spots in hits {
        for to in spots {
          if dull.has(to) or first > 0 and hits[first - 1].has(to) { continue }
          var last = first
          while last + 1 < hits.size and hits[last + 1].has(to) { last += 1 }

          margin = model.margin_from(level, from.left + first, from.y, run, strength, to)
          takeoff = "run {signed(run)}, jump {strength} from x {span(from.left + first, from.left + last)}, y {from.y}"
          text = "{takeoff} {positions(margin)} {outcome(level, ledges, to)}"
          rows.push(Row { takeoff, text, to, margin })
        }
      }
    }
  }

  rows
}

fn outcome(level: Level, ledges: [Ledge], to: Spot) -> Text {
  name = name_of(level, ledges, to)
  match to {
    :ledge(_, _) => "lands on {name}"
    :prize(_) => "touches {name}, and lands"
    :fatal_prize(_) => "touches {name}, and dies"
  }
}

// What `list` prints about a ledge, in any order.
pub fn listing(level: Level, ledges: [Ledge], from: Ledge) -> List<Text> {
  jumps = rows_from(level, ledges, from).map(row => row.text)
  var lines: List<Text> = [styles_line(level), "From ledge {from.number}, {from.extent()}:"]
  for id in prizes_along(level, from) { lines.push("walk to {level.prizes[id].name}") }
  if jumps.is_empty() { lines.push("no jump in these styles leads anywhere else") }
  lines + jumps
}

pub fn replay(level: Level, x: Int, y: Int, run: Int, strength: Int) -> Text {
  flight = model.fly(level, x, y, run, strength)
  var text = "frame 0: x {x}, y {y}\n"
  for at, (to_x, to_y) in flight.path {
    text.add("frame {at + 1}: x {to_x}, y {to_y}")
    for id, prize in level.prizes {
      if flight.first_touches.get(id) == at + 1 { text.add(", touches {prize.name}") }
    }

    text.add("\n")
  }

  if flight.killer is some(id) { return text + "The hero dies on {level.hazards[id].name}." }
  text + if flight.has_landed { "The hero lands." } else { "The hero falls out of the level." }
}

// What the model can reach in a level, with the margin of the best route's hardest jump.
pub data Findings {
  level: Level,
  ledges: List<Ledge>,
  from_start: Map<Spot, Int>,
  from_ledge: List<Map<Spot, Int>>,
}

pub fn Findings.new(level: Level) -> Findings {
  (ledges, ways) = (ledges_of(level), model.ways(level))
  Findings {
    level,
    ledges,
    from_start: model.best_margins(ways, model.ledge_at(level, level.start.x, level.start.y)),
    from_ledge: ledges.map(ledge => model.best_margins(ways, ledge.spot())),
  }
}

fn Findings.start(self) -> Spot { model.ledge_at(@level, @level.start.x, @level.start.y) }

fn Findings.name(self, spot: Spot) -> Text { name_of(@level, @ledges, spot) }

fn Findings.prizes(self) -> List<Spot> { List.filled_by(@level.prizes.size, id => Spot.prize(id)) }

pub fn Findings.has_every_prize(self) -> Bool { @prizes().all(prize => @from_start.has(prize)) }

// Where several routes or examples would do, the output only has to have one of them.
pub fn Findings.expect_report(self, output: Str) {
  var sections = Deque<List<Text>>()
  for section in output.split_text("\n\n") { sections.push_back(lines_of(section)) }

  reached = @ledges.filter(ledge => @from_start.has(ledge.spot()))
  prizes = @prizes().filter(prize => @from_start.has(prize))
  counts = "{reached.size} of {@ledges.size.with_noun("ledge", "ledges")} and {prizes.size} of {@level.prizes.size.with_noun("prize", "prizes")}"
  styles = styles_line(@level)
  expect sections.pop_front() == ["From {@name(@start())}, the hero can reach {counts}.", styles]

  if not @has_every_prize() {
    lines = sections.pop_front() else []
    missed =
      List.filled_by(@level.prizes.size, id => id).filter(id => not @from_start.has(:prize(id)))
    expect lines.size == missed.size + 2
      and lines[0] == "Unreachable prizes:"
      and lines.last() == styles
    for at, id in missed { expect @excuses(id, reached).has(lines[at + 1]) }
  }

  unreached = @ledges
    .filter(ledge => not reached.has(ledge))
    .map(ledge => "ledge {ledge.number} {ledge.extent()}")
  if not unreached.is_empty() {
    expect sections.pop_front() == ["Unreachable ledges:"] + unreached + [styles]
  }

  traps = @trap_lines(reached, prizes)
  if not traps.is_empty() {
    expect sections.pop_front() == ["Places with no way back to the start:"] + traps + [styles]
  }

  margins = reached.map(ledge => {
    hardest = if ledge.spot() == @start() { "start" } else { positions(@from_start[ledge.spot()]) }
    "ledge {ledge.number} {ledge.extent()} {hardest}"
  })

  expect sections.pop_front()
    == ["Reachable ledges, with the hardest jump on the best route to each:"] + margins
  expect sections.size == prizes.size
  for at, prize in prizes { @expect_route(prize, sections[at]) }
}

// What `check --brief` prints, to the byte. The prizes' names are ASCII.
pub fn Findings.brief(self) -> Text {
  var rows = List<(Text, Text)>()
  for id, prize in @level.prizes {
    if @from_start.has(:prize(id)) { continue }
    why = if @from_start.has(:fatal_prize(id)) { "only by dying" } else { "never touched" }
    rows.push((prize.name, why))
  }

  reached = @level.prizes.size - rows.size
  for margin in 1..=no_timing {
    for id, prize in @level.prizes {
      if @from_start.get(:prize(id)) == margin { rows.push((prize.name, positions(margin))) }
    }
  }

  longest = @level.prizes.map(prize => prize.name.size).max() else 0
  var text = "The hero can reach {reached} of {@level.prizes.size.with_noun("prize", "prizes")}.\n"
  for (name, verdict) in rows { text.add("  {name.pad_end(longest)}  {verdict}\n") }
  if not @has_every_prize() { text.add("  {styles_line(@level)}\n") }
  text
}

// The rows that could be printed for a prize that can't be reached.
fn Findings.excuses(self, id: Int, reached: [Ledge]) -> List<Text> {
  name = @level.prizes[id].name
  if not @from_start.has(:fatal_prize(id)) { return ["{name} never touched"] }
  reached
    .flat_map(ledge => rows_from(@level, @ledges, ledge))
    .filter(row => row.to == :fatal_prize(id))
    .map(row => "{name} only by dying, as with {row.takeoff}")
}

fn Findings.trap_lines(self, reached: [Ledge], prizes: [Spot]) -> List<Text> {
  var lines = List<Text>()
  for ledge in reached {
    ahead = @from_ledge[ledge.number - 1]
    place = reached.filter(
      other => ahead.has(other.spot()) and @from_ledge[other.number - 1].has(ledge.spot())
    )
    if ahead.has(@start()) or place[0] != ledge { continue }

    lines.push(place.map(other => @name(other.spot())).join(", "))
    lost = prizes.filter(prize => not ahead.has(prize)).map(prize => @name(prize)).join(", ")
    lines.push(
      if lost.is_empty() {
        "no prize is lost by going there"
      } else {
        "out of reach from there: {lost}"
      }
    )
  }

  lines
}

pub fn Findings.expect_route(self, goal: Spot, lines: [Text]) {
  if goal == @start() {
    expect lines == ["The hero starts on {@name(goal)}."]
    return
  }

  best = @from_start.get(goal) else {
    expect lines == ["There's no route to {@name(goal)}.", styles_line(@level)]
    return
  }

  verdict = if best == no_timing {
    "which needs no timing"
  } else {
    "whose hardest jump works from {positions(best)}"
  }

  expect lines[0] == "Route to {@name(goal)}, {verdict}:"

  var at = @start(), hardest = no_timing
  for line in lines[1..] {
    from =
      @ledges.first_where(ledge => ledge.spot() == at) else panic("the route goes on from a prize")
    walks = prizes_along(@level, from).map(id => {
      Row {
        takeoff: "walk",
        text: "walk touches {@name(:prize(id))}",
        to: :prize(id),
        margin: no_timing,
      }
    })

    moves = walks + rows_from(@level, @ledges, from)
    move = moves.first_where(row => row.text == line.trim_suffix(" <- hardest"))
      else panic("the model has no move `{line}` from ledge {from.number}")
    expect line.ends_with("<- hardest") == (move.margin == best and best != no_timing)
    (at, hardest) = (move.to, min(hardest, move.margin))
  }

  expect at == goal and hardest == best
}
