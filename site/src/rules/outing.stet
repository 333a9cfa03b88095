// A walk that's under way: where she is, what she can do there, and where she goes next.
import ./background { Background, Seed, kinds }
import ./evidence { is_least_certain, least_certain }
import ./glow { Level, Tending, tended }
import ./walk { Stop, Target, Walk, is_plain_stop, stop_count }

pub const weakest_gust = 8
pub const strongest_gust = 24

// How many levels the weather takes the ember from the borrowed glow, in either direction.
pub type Gust = Int
  where -strongest_gust <= it <= -weakest_gust or weakest_gust <= it <= strongest_gust

// All that's left to chance about a stop. `tie_break` chooses among kinds that are equally
// uncertain.
pub data Luck { gust: Gust, seed: Seed, tie_break: Size }

// At a stop, `level` is the ember's as it is now.
pub type Place = lender | stop(Stop) | door

// The way back to the stop that she has just left. `dealt` is the luck of the stop that she'd turn
// back from, which is kept for her return. `from` is that stop, as it was when she turned.
pub type WayBack = closed | open(dealt: Luck) | taken(dealt: Luck, from: Stop)

pub type Outing {
  pub readonly walk: Walk,
  pub readonly place: Place,
  pub readonly way_back: WayBack = :closed,
}
  claim (@place is :door) == @walk.is_home()
  claim if @place is :lender { @walk.stops.is_empty() }
  claim if @place is :stop(here) {
    (here.background == :plain) == is_plain_stop(@walk.stops.size)
  }
  claim if @way_back is :open(_) { @place is :stop(_) and not @walk.stops.is_empty() }
  claim if @way_back is :taken(_, _) { @place is :stop(_) and @walk.stops.size < stop_count - 1 }

pub fn Outing.new(target: Target) -> Outing {
  claim result.walk.target == target and result.place is :lender

  Outing { walk: Walk(target), place: :lender }
}

// The level that the ember is shown at.
pub fn Outing.level(self) -> Level {
  claim if @place is :lender { result == @walk.target }
  claim if @place is :stop(here) { result == here.level }
  claim if @place is :door { result == @walk.stops.last()?.level }

  match @place {
    :lender => @walk.target
    :stop(here) => here.level
    :door => @walk.stops[@walk.stops.size - 1].level
  }
}

// The ember can be fanned or shaded only at a stop, so she always studies the glow that she's held
// to.
pub fn Outing.tend(edit self, tending: Tending) {
  claim @walk == old @walk and @way_back == old @way_back
  claim match old @place {
    :stop(here) => @place == :stop(Stop { ..here, level: tended(here.level, tending) })
    else => @place == old @place
  }

  if @place is :stop(here) {
    @place = :stop(Stop { ..here, level: tended(here.level, tending) })
  }
}

// Records the ember as she has left it, and takes her on. `earlier` has her finished walks. The
// `fresh` luck is only for a stop that she hasn't been to.
pub fn Outing.move_on(edit self, earlier: List<Walk>, fresh: Luck) {
  spec luck = if old @way_back is :taken(kept, _) { kept } else { fresh }
  claim @walk.target == old @walk.target
  claim match old @place {
    :stop(left) => @walk.stops == old @walk.stops + [left]
    else => @walk == old @walk
  }

  claim @place is not :lender
  claim if @place is :stop(here) {
    here.level == @walk.target + luck.gust and here.seed == luck.seed
  }

  claim if @place is :stop(here) { 8 <= (here.level - @walk.target).abs() <= 24 }
  claim if @place is :stop(here) and here.background != :plain {
    is_least_certain(earlier + [@walk], here.background)
  }

  claim if @place is :stop(here) and here.background != :plain {
    here.background == nth_of_tied(earlier + [@walk], luck.tie_break)
  }

  spec is_first_arrival = old @way_back is not :taken(_, _)
  claim @can_go_back() == (@place is :stop(_) and not @walk.stops.is_empty() and is_first_arrival)
  claim @way_back is not :taken(_, _) and @settled() >= old @settled()

  (dealt, is_new) = if @way_back is :taken(kept, _) { (kept, false) } else { (fresh, true) }
  if @place is :stop(here) { @walk.leave(here) }
  @place = if @walk.is_home() { :door } else { :stop(next_stop(@walk, earlier, dealt)) }
  @way_back = if is_new and 0 < @walk.stops.size < stop_count { :open(dealt) } else { :closed }
}

pub fn Outing.can_go_back(self) -> Bool { @way_back is :open(_) }

// Takes her to the stop that she has just left, as she left it.
pub fn Outing.go_back(edit self) {
  claim not @can_go_back()
  claim if not old @can_go_back() { identical(self, old self) }
  claim if old @can_go_back() {
    @place is :stop(here) and @walk.stops + [here] == old @walk.stops
  }

  claim @walk.target == old @walk.target

  // The stop wasn't settled, and now it is, so she can't go back to it again.
  claim if old @can_go_back() { old @settled() <= @walk.stops.size < @settled() }

  (:open(dealt), :stop(from)) = (@way_back, @place) else return
  @place = :stop(@walk.take_back())
  @way_back = :taken(dealt, from)
}

// How many stops, from the first, she can no longer go back to. Nothing ever lowers it.
spec fn Outing.settled(self) -> Int {
  match @way_back {
    :open(_) => @walk.stops.size - 1
    :closed => @walk.stops.size
    :taken(_, _) => @walk.stops.size + 1
  }
}

// Counts round the kinds that tie for least certain, so each gets an even share of the tie-breaks.
spec fn nth_of_tied(walks: [Walk], tie_break: Int) -> Background? {
  tied = kinds.filter(kind => is_least_certain(walks, kind))
  if tied.is_empty() { none } else { tied[tie_break.floor_mod(tied.size)] }
}

fn next_stop(walk: Walk, earlier: List<Walk>, luck: Luck) -> Stop {
  Stop {
    background: next_background(walk, earlier, luck),
    seed: luck.seed,
    level: walk.target + luck.gust,
  }
}

fn next_background(walk: Walk, earlier: List<Walk>, luck: Luck) -> Background {
  if is_plain_stop(walk.stops.size) { return :plain }
  choices = least_certain(earlier + [walk])
  choices[luck.tie_break % choices.size]
}

// Whatever level the ember is at, one fan or one shade brings it nearer to the borrowed glow. So no
// stop is impossible to get right.
pub proof fn the_glow_is_always_in_reach(level: Level, target: Target) {
  claim if level < target { tended(level, :fan) == level + 1 }
  claim if level > target { tended(level, :shade) == level - 1 }
}

// The outing after any amount of fanning and shading, which changes nothing but the level.
fn Outing.tended_to(self, level: Level) -> Outing {
  :stop(here) = @place else return self
  Outing { ..self, place: :stop(Stop { ..here, level }) }
}

// Going back is no way to fish. Whatever she did at the next stop, and whatever is rolled the
// second time, she ends up just where she'd have been if she had never slipped.
pub proof fn a_mended_slip_leaves_no_trace(
  start: Outing,
  earlier: List<Walk>,
  luck: Luck,
  second_luck: Luck,
  slip: Level,
  fiddled: Level,
  meant: Level,
) {
  claim if moved_on(start.tended_to(meant), earlier, luck) is some(careful)
      and moved_on(start.tended_to(slip), earlier, luck) is some(slipped)
      and slipped.can_go_back()
      and gone_back(slipped.tended_to(fiddled)) is some(returned)
      and moved_on(returned.tended_to(meant), earlier, second_luck) is some(mended) {
    mended.walk == careful.walk and mended.place == careful.place
  }
}

// These two are optional only so that a claim can speak of the calls that return.
fn moved_on(take outing: Outing, earlier: List<Walk>, luck: Luck) -> Outing? {
  outing.move_on(earlier, luck)
  outing
}

fn gone_back(take outing: Outing) -> Outing? {
  outing.go_back()
  outing
}
