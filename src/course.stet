// A level with its ledges found, and the jumps that lead from each.
import ./area { Area }
import ./index { Index }
import ./ledges
import ./level { Level }
import ./routes { no_risk }
import ./rules
import ./style { Style }
import ./takeoffs { Goal }
import ./world { World }

pub type Course {
  pub readonly level: Level,
  pub readonly world: World,
  pub readonly ledges: Index,
  pub readonly styles: List<Style>,
  pub readonly start: Size,  // The id of the ledge that the hero starts on.
}
  claim @world.is_of(@level)
  claim ledges.are_all(@world.walls.areas, @ledges.areas)
  claim every other: Style {
    @styles.has(other) == style.is_allowed(@level.run_speeds, @level.jump_strengths, other)
  }
  claim @start < @ledges.areas.size and @ledges.areas[@start].has(@level.start.x, @level.start.y)

// Taking off in this style from any x in first..=last achieves the goal.
pub data Jump { from: Size, style: Style, first: Int, last: Int, goal: Goal, needs_timing: Bool }

// How forgiving the jump is: the number of positions that it works from.
pub fn Jump.margin(self) -> Int {
  if @needs_timing { @last - @first + 1 } else { no_risk }
}

pub type BadStart = inside_a_solid | in_the_air

pub BadStart is Shown {
  fn text(self) -> LogLine {
    match self {
      :inside_a_solid => "the hero starts inside a solid"
      :in_the_air => "the hero starts in the air: the start's y has to be the top of a solid"
    }
  }
}

pub fn Course.new(take level: Level) -> Course {
  claim if succeeds { result.level == old level }

  // A level is only refused if the hero can't stand at its start.
  claim succeeds
    == rules.can_stand(World(old level).walls.areas, (old level).start.x, (old level).start.y)

  world = World(level)
  all_ledges = ledges.find_all(world)
  spot = Area.at(level.start.x, level.start.y)
  if not world.walls.overlapping(spot).is_empty() { fail BadStart.inside_a_solid }
  start = all_ledges.overlapping(spot).first() else fail BadStart.in_the_air
  styles = style.all_of(level.run_speeds, level.jump_strengths)
  Course { level, world, ledges: all_ledges, styles, start }
}

pub fn Course.ledge_ids(self) -> List<Size> { List.filled_by(@ledges.areas.size, id => Size(id)) }

pub fn Course.prize_ids(self) -> List<Size> { List.filled_by(@level.prizes.size, id => Size(id)) }

// The ids of the prizes that the hero touches by walking along a ledge.
pub fn Course.prizes_on(self, ledge: Size) -> List<Size> {
  @world.prizes.overlapping(@ledges.areas[ledge]).sorted()
}

// Every jump from a ledge that achieves something that walking along it doesn't.
pub fn Course.jumps_from(self, from: Size) -> List<Jump> {
  ledge = @ledges.areas[from]
  walked = Set.of(@prizes_on(from))
  var jumps = List<Jump>()
  for style in @styles {
    for interval in takeoffs.find_all(@world, @ledges, ledge, style) {
      takeoffs.Takeoffs { first, last, goal } = interval
      is_new = match goal {
        :ledge(id) => id != from
        :prize(id) | :fatal_prize(id) => not walked.has(id)
      }

      if is_new {
        needs_timing = not is_sure_drop(ledge, style, first, last)
        jumps.push(Jump { from, style, first, last, goal, needs_timing })
      }
    }
  }

  jumps
}

// A hero who just keeps running leaves a ledge from somewhere in its last stride. If all of those
// positions work, there's nothing for the player to get wrong.
fn is_sure_drop(ledge: Area, style: Style, first: Int, last: Int) -> Bool {
  if style.strength != 0 { return false }
  if style.run > 0 {
    last == ledge.right and first <= max(ledge.left, ledge.right - style.run + 1)
  } else {
    first == ledge.left and last >= min(ledge.right, ledge.left - style.run - 1)
  }
}

// The name of the first solid under a ledge that has one.
pub fn Course.ledge_name(self, ledge: Size) -> Text? {
  area = @ledges.areas[ledge]
  below = @world.walls.overlapping(Area { ..area, bottom: area.bottom - 1 })
  id = try below.filter(id => @level.solids[id].name is not none).min()
  @level.solids[id].name
}
