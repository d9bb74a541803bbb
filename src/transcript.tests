// What the commands should print, worked out by the model alone. The levels' solids have no names.
import ./level { Level }
import ./model { Spot, no_timing }

pub data Ledge { number: Int, left: Int, right: Int, y: Int }

pub fn Ledge.spot(self) -> Spot { :ledge(@left, @y) }

pub fn Ledge.extent(self) -> Text { "x {span(@left, @right)}, y {@y}" }

// A jump, as its takeoff is printed and as its whole row is.
pub data Row { takeoff: Text, text: Text, to: Spot, margin: Int }

// The lines that aren't blank, with one space between words, since columns are padded.
pub fn lines_of(output: Str) -> List<Text> {
  output.lines().filter(line => not line.is_blank()).map(line => line.words().list().join(" "))
}

pub fn ledges_of(level: Level) -> List<Ledge> {
  var ledges = List<Ledge>()
  for (left, y) in model.footholds(level) {
    if model.can_stand(level, left - 1, y) { continue }
    var right = left
    while model.can_stand(level, right + 1, y) { right += 1 }
    ledges.push(Ledge { number: ledges.size + 1, left, right, y })
  }

  ledges
}

pub fn name_of(level: Level, ledges: [Ledge], spot: Spot) -> Text {
  match spot {
    :ledge(_, _) => "ledge {ledges.first_where(ledge => ledge.spot() == spot)?.number else panic("no such ledge")}"
    :prize(id) | :fatal_prize(id) => level.prizes[id].name
  }
}

fn span(first: Int, last: Int) -> Text {
  if first == last { "{first}" } else { "{first}..{last}" }
}

fn signed(run: Int) -> Text {
  if run > 0 { "+{run}" } else { "{run}" }
}

pub fn positions(margin: Int) -> Text {
  if margin == no_timing { "no timing" } else { margin.with_noun("position", "positions") }
}

fn runs_of(level: Level) -> List<Int> {
  Set.of(level.run_speeds.flat_map(speed => [Int(speed), -speed])).keys().sorted()
}

fn strengths_of(level: Level) -> List<Int> {
  Set.of(level.jump_strengths.map(strength => Int(strength)) + [0]).keys().sorted()
}

pub fn styles_line(level: Level) -> Text {
  runs = runs_of(level).map(run => signed(run)).join(", ")
  strengths = strengths_of(level).map(strength => "{strength}").join(", ")
  "Jump styles considered: run {runs} with jump {strengths}, and no steering in the air."
}

pub fn prizes_along(level: Level, ledge: Ledge) -> List<Int> {
  var prizes = Set<Int>()
  for x in ledge.left..=ledge.right { model.add_prizes_at(level, x, ledge.y, edit prizes) }
  prizes.keys().sorted()
}

// Every jump from a ledge, apart from those that NOTES.md has `list` leave out.
pub fn rows_from(level: Level, ledges: [Ledge], from: Ledge) -> List<Row> {
  dull =
    [from.spot()] + prizes_along(level, from).flat_map(id => [Spot.prize(id), :fatal_prize(id)])
  var rows = List<Row>()
  for run in runs_of(level) {
    for strength in strengths_of(level) {
      hits = List.filled_by(
        from.right - from.left + 1,
        at => model.spots_hit(level, from.left + at, from.y, run, strength),
      )
      for first, spots in hits {
        for to in spots {
          if dull.has(to) or first > 0 and hits[first - 1].has(to) { continue }
          var last = first
          while last + 1 < hits.size and hits[last + 1].has(to) { last += 1 }

          margin = model.margin_from(level, from.left + first, from.y, run, strength, to)
          takeoff = "run {signed(run)}, jump {strength} from x {span(from.left + first, from.left + last)}, y {from.y}"
          text = "{takeoff} {positions(margin)} {outcome(level, ledges, to)}"
          rows.push(Row { takeoff, text, to, margin })
        }
      }
    }
  }

  rows
}

fn outcome(level: Level, ledges: [Ledge], to: Spot) -> Text {
  name = name_of(level, ledges, to)
  match to {
    :ledge(_, _) => "lands on {name}"
    :prize(_) => "touches {name}, and lands"
    :fatal_prize(_) => "touches {name}, and falls out of the level"
  }
}

// What `list` prints about a ledge, in any order.
pub fn listing(level: Level, ledges: [Ledge], from: Ledge) -> List<Text> {
  jumps = rows_from(level, ledges, from).map(row => row.text)
  var lines: List<Text> = [styles_line(level), "From ledge {from.number}, {from.extent()}:"]
  for id in prizes_along(level, from) { lines.push("walk to {level.prizes[id].name}") }
  if jumps.is_empty() { lines.push("no jump in these styles leads anywhere else") }
  lines + jumps
}

pub fn replay(level: Level, x: Int, y: Int, run: Int, strength: Int) -> Text {
  flight = model.fly(level, x, y, run, strength)
  var text = "frame 0: x {x}, y {y}\n"
  for at, (to_x, to_y) in flight.path {
    text.add("frame {at + 1}: x {to_x}, y {to_y}")
    for id, prize in level.prizes {
      if flight.first_touches.get(id) == at + 1 { text.add(", touches {prize.name}") }
    }

    text.add("\n")
  }

  text + if flight.has_landed { "The hero lands." } else { "The hero falls out of the level." }
}
