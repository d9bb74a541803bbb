// A level with its ledges found, and the jumps that lead from each.
import system
import ./area { Area }
import ./index { Index }
import ./ledges
import ./level { Level }
import ./physics
import ./routes { no_timing }
import ./rules
import ./style { Style }
import ./takeoffs { Goal }
import ./world { World, top_of }

pub type Course {
  pub readonly level: Level,
  pub readonly world: World,
  pub readonly ledges: Index,
  pub readonly ledge_names: List<Text?>,
  pub readonly styles: List<Style>,
  pub readonly start: Size,  // The id of the ledge that the hero starts on.
}
  claim @world.is_of(@level)
  claim ledges.are_all(@world, @ledges.areas)
  claim every other: Style {
    @styles.has(other) == style.is_allowed(@level.run_speeds, @level.jump_strengths, other)
  }
  claim @start < @ledges.areas.size and @ledges.areas[@start].has(@level.start.x, @level.start.y)

// Taking off in this style from any x in first..=last achieves the goal.
//
// A jump needs timing unless it can't miss. `cannot_miss` states that rule for the claims, and the
// function `needs_timing` is proved to follow it. A jump that needs none has the margin `no_timing`
// in place of a count, and that's printed as "no timing".
pub data Jump { from: Size, style: Style, first: Int, last: Int, goal: Goal, needs_timing: Bool }

// How forgiving the jump is: the number of positions that it works from.
pub fn Jump.margin(self) -> Int {
  claim result == @rating()

  if @needs_timing { @last - @first + 1 } else { no_timing }
}

// The margin, for claims.
pub spec fn Jump.rating(self) -> Int {
  if @needs_timing { @last - @first + 1 } else { no_timing }
}

// Whether taking off from this x of a ledge achieves a goal, by the rules of motion.
pub spec fn Course.works(self, from: Size, style: Style, x: Int, goal: Goal) -> Bool {
  @ledges.areas.get(from) is some(ledge)
    and ledge.left <= x <= ledge.right
    and takeoffs.achieves(@world, @ledges.areas, style, x, ledge.top, goal)
}

spec fn Course.always_works(self, from: Size, style: Style, goal: Goal) -> Bool {
  @ledges.areas.get(from) is some(ledge)
    and every x in ledge.left..=ledge.right { @works(from, style, x, goal) }
}

// Whether a jump is in one of the level's styles, works from all of its positions, and says truly
// whether it needs timing. It may be any part of a longer interval, down to one position.
pub spec fn Course.allows(self, jump: Jump) -> Bool {
  style.is_allowed(@level.run_speeds, @level.jump_strengths, jump.style)
    and jump.first <= jump.last
    and (every x in jump.first..=jump.last { @works(jump.from, jump.style, x, jump.goal) })
    and @ledges.areas.get(jump.from) is some(ledge)
    and jump.needs_timing != cannot_miss(ledge, jump.style, jump.first, jump.last)
}

// Whether a jump that works from first..=last leaves the player nothing to time.
pub spec fn cannot_miss(ledge: Area, style: Style, first: Int, last: Int) -> Bool {
  has_last_stride(ledge, style, first, last)
    or style.run == 0 and every x in ledge.left..=ledge.right { first <= x <= last }
}

// Whether there's no jump to time, and first..=last has each position that's a stride from the
// edge.
spec fn has_last_stride(ledge: Area, style: Style, first: Int, last: Int) -> Bool {
  style.strength == 0 and every x in ledge.left..=ledge.right {
    ledge.left <= x + style.run <= ledge.right or first <= x <= last
  }
}

// Whether the hero touches a prize somewhere along a ledge.
pub spec fn Course.can_walk(self, from: Size, prize: Size) -> Bool {
  @ledges.areas.get(from) is some(ledge)
    and @world.prizes.areas.get(prize) is some(area)
    and any x in ledge.left..=ledge.right { area.has(x, ledge.top) }
}

// Whether walking along a ledge does as well as a jump for this goal.
pub spec fn Course.needs_no_jump(self, from: Size, goal: Goal) -> Bool {
  match goal {
    :ledge(id) => id == from
    :prize(id) | :fatal_prize(id) => @can_walk(from, id)
  }
}

pub type BadStart = on_a_hazard(name: Text) | inside_a_solid | in_the_air

pub BadStart is Shown {
  fn text(self) -> LogLine {
    match self {
      :on_a_hazard(name) => "the hero starts on a hazard: {system.unquoted_line(name)}"
      :inside_a_solid => "the hero starts inside a solid"
      :in_the_air => "the hero starts in the air: the start's y has to be the top of a solid"
    }
  }
}

pub fn Course.new(take level: Level) -> Course {
  claim if succeeds { result.level == old level }

  // A level is only refused if the hero can't stand at its start.
  claim succeeds == rules.can_stand(World(old level), (old level).start.x, (old level).start.y)

  world = World(level)
  all_ledges = ledges.find_all(world)
  spot = Area.at(level.start.x, level.start.y)
  if physics.hazard_at(world, level.start.x, level.start.y) is some(id) {
    fail BadStart.on_a_hazard(level.hazards[id].name)
  }

  if physics.is_blocked(world, level.start.x, level.start.y) { fail BadStart.inside_a_solid }

  // What's left of standing is something to stand on, and the ledges have just those places.
  prove rules.can_stand(world, level.start.x, level.start.y)
    == any ledge in all_ledges.areas { ledge.overlaps(spot) }

  start = all_ledges.overlapping(spot).first() else fail BadStart.in_the_air
  styles = style.all_of(level.run_speeds, level.jump_strengths)
  ledge_names = names_of(level, all_ledges)
  Course { level, world, ledges: all_ledges, ledge_names, styles, start }
}

pub fn Course.ledge_ids(self) -> List<Size> { List.filled_by(@ledges.areas.size, id => Size(id)) }

pub fn Course.prize_ids(self) -> List<Size> { List.filled_by(@level.prizes.size, id => Size(id)) }

// The ids of the prizes that the hero touches by walking along a ledge.
pub fn Course.prizes_on(self, ledge: Size) -> List<Size> {
  claim every id: Size { result.has(id) == @can_walk(ledge, id) }

  row = @ledges.areas[ledge]
  prove every area in @world.prizes.areas {
    if area.overlaps(row) { area.has(max(area.left, row.left), row.top) }
  }

  @world.prizes.overlapping(row).sorted()
}

// Every jump from a ledge that achieves something that walking along it doesn't.
pub fn Course.jumps_from(self, from: Size) -> List<Jump> {
  // Each works, is rated truly, and misses from one unit outside its interval.
  claim every jump in result { jump.from == from and @allows(jump) and @is_widest(jump) }

  // A standing jump is only given a count if there's somewhere on the ledge that it misses from.
  claim every jump in result {
    if jump.style.run == 0 {
      jump.needs_timing != @always_works(from, jump.style, jump.goal)
    }
  }

  // No jump is left out, unless walking does as well.
  claim every jump: Jump {
    if jump.from == from and @allows(jump) and not @needs_no_jump(from, jump.goal) {
      is_listed(jump, result)
    }
  }

  walked = Set.of(@prizes_on(from))
  var jumps = List<Jump>()
  for at, style in @styles {
    invariant every jump: Jump {
      if jump.from == from
          and @allows(jump)
          and not @needs_no_jump(from, jump.goal)
          and @styles[..at].has(jump.style) {
        is_listed(jump, jumps)
      }
    }

    jumps.append(@jumps_in(style, from).filter(jump => match jump.goal {
      :ledge(id) => id != from
      :prize(id) | :fatal_prize(id) => not walked.has(id)
    }))
  }

  jumps
}

pub spec fn Course.is_widest(self, jump: Jump) -> Bool {
  not @works(jump.from, jump.style, jump.first - 1, jump.goal)
    and not @works(jump.from, jump.style, jump.last + 1, jump.goal)
}

// Whether a jump is part of one of these, which is rated at least as forgiving.
pub spec fn is_listed(jump: Jump, jumps: [Jump]) -> Bool {
  any wider in jumps { is_part_of(jump, wider) }
}

pub spec fn is_part_of(jump: Jump, wider: Jump) -> Bool {
  wider.from == jump.from
    and wider.style == jump.style
    and wider.goal == jump.goal
    and wider.first <= jump.first
    and jump.last <= wider.last
    and (jump.needs_timing or not wider.needs_timing)
}

fn Course.jumps_in(self, style: Style, from: Size) -> List<Jump> {
  proved require @styles.has(style)
  claim every jump in result { jump.from == from and @allows(jump) and @is_widest(jump) }
  claim every jump: Jump {
    if jump.from == from and jump.style == style and @allows(jump) { is_listed(jump, result) }
  }

  ledge = @ledges.areas[from]
  jumps = takeoffs.find_all(@world, @ledges, ledge, style).map(interval => {
    takeoffs.Takeoffs { first, last, goal } = interval
    Jump { from, style, first, last, goal, needs_timing: needs_timing(ledge, style, first, last) }
  })

  prove every jump in jumps {
    jump.from == from and jump.style == style and @allows(jump) and @is_widest(jump)
  }

  prove every jump: Jump {
    if jump.from == from and jump.style == style and @allows(jump) { is_listed(jump, jumps) }
  } by {
    prove @works(from, style, jump.first, jump.goal)
    prove any wider in jumps {
      wider.goal == jump.goal and wider.first <= jump.first <= wider.last
    }
  }

  jumps
}

// A hero who jumps straight up may be anywhere on the ledge, and one who just keeps running leaves
// it from somewhere in its last stride. If all of those positions work, there's nothing for the
// player to get wrong.
fn needs_timing(ledge: Area, style: Style, first: Int, last: Int) -> Bool {
  proved require ledge.left <= first <= last <= ledge.right
    and (style.run != 0 or style.strength != 0)
  claim result != cannot_miss(ledge, style, first, last)

  if style.run == 0 { return first != ledge.left or last != ledge.right }
  if style.strength != 0 { return true }
  if style.run > 0 {
    last != ledge.right or first > max(ledge.left, ledge.right - style.run + 1)
  } else {
    first != ledge.left or last < min(ledge.right, ledge.left - style.run - 1)
  }
}

// Each ledge's name is that of the first solid that has one, of those that it's on top of.
fn names_of(level: Level, all_ledges: Index) -> List<Text?> {
  var names = List.filled<Text?>(all_ledges.areas.size, none)
  for solid in level.solids {
    name = solid.name else continue
    for id in all_ledges.overlapping(top_of(level.hero, solid)) {
      if names[id] is none { names[id] = name }
    }
  }

  names
}
