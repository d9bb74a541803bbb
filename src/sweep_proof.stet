// Why the flights of a bundle are copies of each other.
part of sweep

spec fn shifted(state: State, by_x: Int) -> State { State { ..state, x: state.x + by_x } }

// Whether the flights are all still going, and a trace says truly where they are and what they've
// touched.
spec fn Trace.is_true(self, world: World, style: Style) -> Bool {
  @frames >= 0
    and @first <= @last
    and not rules.is_inside(world.walls.areas, @body.x, @body.y)
    and @has_true_prizes(world, style)
    and every takeoff in @first..=@last {
      rules.is_airborne(world, style, takeoff, @y, @frames)
        and rules.state_after(world, style, takeoff, @y, @frames) == @state_of(takeoff)
    }
}

// The same, just after a frame that may have ended the flights. If they died in it, it doesn't
// matter where.
spec fn Trace.is_true_to_last_frame(self, world: World, style: Style) -> Bool {
  is_dead = rules.is_deadly(world, @body.x, @body.y)
  @frames > 0
    and @first <= @last
    and not rules.is_inside(world.walls.areas, @body.x, @body.y)
    and @has_true_prizes(world, style)
    and every takeoff in @first..=@last {
      end = rules.state_after(world, style, takeoff, @y, @frames)
      rules.is_airborne(world, style, takeoff, @y, @frames - 1)
        and (is_dead or end == @state_of(takeoff))
        and rules.is_deadly(world, end.x, end.y) == is_dead
        and rules.has_landed(world, end) == rules.has_landed(world, @body.state())
    }
}

spec fn Trace.state_of(self, takeoff: Int) -> State {
  shifted(@body.state(), if @has_merged { 0 } else { takeoff - @first })
}

spec fn Trace.has_true_prizes(self, world: World, style: Style) -> Bool {
  (every id in @prizes { id < world.prizes.areas.size }) and every takeoff in @first..=@last {
    every id, prize in world.prizes.areas {
      @prizes.has(id) == rules.touches(world, style, takeoff, @y, @frames, prize)
    }
  }
}

// Whether the flights all make the same move in the next frame.
spec fn Trace.is_narrow_enough(self, world: World, style: Style) -> Bool {
  @has_merged or every takeoff in @first..=@last {
    moves_alike(world, style.run, @body.state(), takeoff - @first)
  }
}

// Whether the takeoffs from x on, at height y, may go on from a trace, as far as it has them.
spec fn Trace.can_resume(self, world: World, style: Style, x: Int, last: Int, y: Int) -> Bool {
  @is_true(world, style) and not @has_merged and @first <= x and @last <= last and @y == y
}

proof fn holds_for_a_part(world: World, style: Style, whole: Trace, part: Trace) {
  require whole.is_true(world, style) and not whole.has_merged and not part.has_merged
  require whole.first <= part.first <= part.last <= whole.last
  require part.y == whole.y and part.frames == whole.frames and part.prizes == whole.prizes
  require part.body.state() == shifted(whole.body.state(), part.first - whole.first)
  require not rules.is_inside(world.walls.areas, part.first, part.y)
  claim part.is_true(world, style)

  stays_out_of_walls(world, style, part.first, part.y, part.frames)
}

proof fn stays_out_of_walls(world: World, style: Style, x: Int, y: Int, frames: Int) {
  decreases frames
  require not rules.is_inside(world.walls.areas, x, y)

  spec end = rules.state_after(world, style, x, y, frames)
  claim not rules.is_inside(world.walls.areas, end.x, end.y)

  if frames > 0 { stays_out_of_walls(world, style, x, y, frames - 1) }
}

spec fn has_edge(area: Area, from: Int, to: Int) -> Bool {
  from < area.left <= to or from <= area.right < to
}

// Whether an area is out of the next frame's way, or has no edge between the copies.
spec fn treats_alike(area: Area, state: State, run: Int, slack: Int) -> Bool {
  area.top < min(state.y, state.y + state.rise) - 1
    or area.bottom > max(state.y, state.y + state.rise)
    or not (has_edge(area, state.x, state.x + slack)
      or has_edge(area, state.x + run, state.x + run + slack))
}

spec fn all_treat_alike(areas: [Area], state: State, run: Int, slack: Int) -> Bool {
  every area in areas { treats_alike(area, state, run, slack) }
}

// Whether the copy that's `offset` to the right makes the same move in the next frame. If they both
// die, it doesn't matter where.
spec fn moves_alike(world: World, run: Int, state: State, offset: Int) -> Bool {
  next = rules.next_state(world, run, state)
  other = shifted(state, offset)
  other_next = rules.next_state(world, run, other)
  (rules.is_deadly(world, next.x, next.y)
      or other_next == shifted(next, if next.x == state.x + run { offset } else { 0 }))
    and rules.is_deadly(world, other_next.x, other_next.y) == rules.is_deadly(world, next.x, next.y)
    and rules.has_landed(world, other_next) == rules.has_landed(world, next)
    and every prize in world.prizes.areas {
      rules.frame_touches(prize, other, other_next) == rules.frame_touches(prize, state, next)
    }
}

proof fn copies_move_alike(world: World, run: Int, state: State, slack: Int, offset: Int) {
  require 0 <= offset <= slack and not rules.is_inside(world.walls.areas, state.x, state.y)
  require all_treat_alike(world.walls.areas, state, run, slack)
  require all_treat_alike(world.one_way_tops.areas, state, run, slack)
  require all_treat_alike(world.prizes.areas, state, run, slack)
  require all_treat_alike(world.hazards.areas, state, run, slack)
  claim moves_alike(world, run, state, offset)

  x = rules.slide(world, state.x, state.y, run)
  slides_alike(world, state.x, state.y, run, offset)
  if x == state.x + run { climbs_alike(world, x, state.y, state.rise, offset) }
}

// Whether none of the areas in a row has an edge between the copies, at either end of a slide.
spec fn is_row_alike(areas: [Area], x: Int, y: Int, run: Int, offset: Int) -> Bool {
  every area in areas {
    if area.bottom <= y <= area.top {
      not has_edge(area, x, x + offset) and not has_edge(area, x + run, x + run + offset)
    }
  }
}

proof fn slides_alike(world: World, x: Int, y: Int, run: Int, offset: Int) {
  require offset >= 0 and not rules.is_inside(world.walls.areas, x, y)
  require is_row_alike(world.walls.areas, x, y, run, offset)
  require is_row_alike(world.hazards.areas, x, y, run, offset)

  spec stop = rules.slide(world, x, y, run)
  spec stays_apart =
    rules.is_deadly(world, x, y) or stop == x + run and not rules.is_deadly(world, stop, y)
  claim rules.slide(world, x + offset, y, run) == if stays_apart { stop + offset } else { stop }
}

// Whether none of the areas along a climb has an edge between the copies.
spec fn is_column_alike(areas: [Area], x: Int, y: Int, rise: Int, offset: Int) -> Bool {
  every area in areas {
    area.top < min(y, y + rise)
      or area.bottom > max(y, y + rise)
      or not has_edge(area, x, x + offset)
  }
}

proof fn climbs_alike(world: World, x: Int, y: Int, rise: Int, offset: Int) {
  decreases max(rise, -rise)
  require offset >= 0
  require is_column_alike(world.walls.areas, x, y, rise, offset)
  require is_column_alike(world.one_way_tops.areas, x, y, rise, offset)
  require is_column_alike(world.hazards.areas, x, y, rise, offset)
  claim rules.climb(world, x + offset, y, rise) == rules.climb(world, x, y, rise)

  if rise > 0 { climbs_alike(world, x, y + 1, rise - 1, offset) }
  if rise < 0 { climbs_alike(world, x, y - 1, rise + 1, offset) }
}

// Whether a fall straight down from one y to another overlaps a prize.
spec fn is_passed(prize: Area, x: Int, from: Int, to: Int) -> Bool {
  prize.left <= x <= prize.right and to <= prize.top and prize.bottom <= from
}

// In a lane, the wall holds the hero's x, and nothing else happens to it.
proof fn falls_freely(world: World, lane: Area, run: Int, state: State) {
  require run != 0 and world.is_lane(lane, if run < 0 { :left } else { :right })
  require lane.has(state.x, state.y) and state.rise < 0 and state.y + state.rise > lane.bottom

  spec next = State { x: state.x, y: state.y + state.rise, rise: state.rise - world.gravity }
  claim rules.next_state(world, run, state) == next and rules.flies_on(world, next)
  claim not rules.is_inside(world.walls.areas, next.x, next.y)
}
