// A walk home, and how each miss on it splits into forgetting and the background's push.
import json { Json }
import ./background { Background, Seed }
import ./glow { Level }

// A walk begins and ends at a plain wall, and has another halfway. So every piece of scenery has a
// measure of her memory on each side of it.
pub const stop_count = 11
const plain_every = 5

pub fn is_plain_stop(index: Size) -> Bool { index % plain_every == 0 }

// The glow that's borrowed leaves plenty of room to be wrong in both directions.
pub const dimmest_target = 38
pub const brightest_target = 62
pub type Target = Int where dimmest_target <= it <= brightest_target

pub data Stop { background: Background, seed: Seed, level: Level }

// `stops` has those that she has left, each with the level that she chose there.
pub type Walk { pub readonly target: Target, pub readonly stops: List<Stop> }
  claim @stops.size <= stop_count
  claim every index, stop in @stops { (stop.background == :plain) == is_plain_stop(index) }

pub Stop is Json
pub Walk is Json

pub fn Walk.new(target: Target) -> Walk { Walk { target, stops: [] } }

pub fn Walk.is_home(self) -> Bool { @stops.size == stop_count }

pub fn Walk.leave(edit self, stop: Stop) {
  require not @is_home()
  require (stop.background == :plain) == is_plain_stop(@stops.size)
  claim @target == old @target and @stops == old @stops + [stop]

  @stops.push(stop)
}

// Undoes the latest `leave`.
pub fn Walk.take_back(edit self) -> Stop {
  claim @target == old @target and @stops + [result] == old @stops

  @stops.pop() else panic("she has left a stop")
}

// These are in levels, and are positive where she left the ember brighter than she borrowed it.
// The `miss` is split into plain `forgetting` and the background's `push`.
pub data Reading { miss: Int, forgetting: Int, push: Int }

pub fn Walk.reading(self, index: Size) -> Reading {
  require index < @stops.size
  claim never panics
  claim result.miss == @stops[index].level - @target
  claim result.forgetting + result.push == result.miss
  claim if @stops[index].background == :plain { result.push == 0 }

  miss = @miss(index)
  forgetting = @forgetting(index)
  Reading { miss, forgetting, push: miss - forgetting }
}

pub fn Walk.readings(self) -> List<Reading> {
  claim result.size == @stops.size
  claim every index, reading in result { reading == @reading(index) }

  List.filled_by(@stops.size, index => @reading(index))
}

// Her misses, added up without their signs.
pub fn Walk.total_miss(self) -> Int { @stops.sum(stop => (stop.level - @target).abs()) }

// For a finished walk.
pub fn average_miss(total_miss: Int) -> F64 { F64(total_miss) / F64(stop_count) }

fn Walk.miss(self, index: Size) -> Int { @stops[index].level - @target }

// Her memory is taken to slide evenly from one plain stop to the next. Until she has reached the
// next, it's taken to have stayed where it was.
fn Walk.forgetting(self, index: Size) -> Int {
  along = index % plain_every
  before = index - along
  after = before + plain_every
  if after >= @stops.size { return @miss(before) }
  slide = (@miss(after) - @miss(before)) * along
  @miss(before) + (slide + plain_every / 2).floor_div(plain_every)
}

pub proof fn every_walk_has_three_plain_stops(walk: Walk) {
  require walk.is_home()
  claim walk.stops.size == 11
  claim every index, stop in walk.stops { (stop.background == :plain) == (index is 0 | 5 | 10) }
}

// Forgetting is the whole number that's nearest to the straight line between two plain stops, as
// soon as she has left both.
pub proof fn forgetting_follows_the_plain_stops(walk: Walk, index: Size, before: Size) {
  require before is 0 | 5 and before <= index <= before + 5 < walk.stops.size

  spec from = walk.stops[before].level - walk.target
  spec to = walk.stops[before + 5].level - walk.target
  spec five_times_line = 5 * from + (to - from) * (index - before)
  claim -2 <= 5 * walk.reading(index).forgetting - five_times_line <= 2
}

// Past her latest plain stop, forgetting is her miss at that stop. With the claim above, that
// covers every stop of every walk, finished or not.
pub proof fn forgetting_holds_after_the_latest_plain_stop(walk: Walk, index: Size, latest: Size) {
  require latest <= index < walk.stops.size and walk.stops[latest].background == :plain
  require every later in latest + 1..walk.stops.size { walk.stops[later].background != :plain }
  claim walk.reading(index).forgetting == walk.stops[latest].level - walk.target
}

// However far the scenery fools her, that doesn't move the forgetting, at that stop or at any
// other.
pub proof fn only_plain_stops_measure_forgetting(walk: Walk, other: Walk, index: Size) {
  require walk.target == other.target and index < walk.stops.size == other.stops.size
  require every at, stop in walk.stops {
    stop.background != :plain or stop.level == other.stops[at].level
  }

  claim walk.reading(index).forgetting == other.reading(index).forgetting
}

// Forgetting is never put beyond all that was measured at the plain walls.
pub proof fn forgetting_stays_within_the_plain_stops(walk: Walk, index: Size, low: Int, high: Int) {
  require index < walk.stops.size
  require every stop in walk.stops {
    stop.background != :plain or low <= stop.level - walk.target <= high
  }

  claim low <= walk.reading(index).forgetting <= high
}

// Someone who misremembers the glow, and then matches that memory everywhere, has fooled only
// herself. No background is blamed.
pub proof fn forgetting_is_not_blamed_on_scenery(walk: Walk, remembered: Level, index: Size) {
  require index < walk.stops.size
  require every stop in walk.stops { stop.level == remembered }
  claim walk.reading(index).push == 0
}

// Someone who gets every plain wall right has forgotten nothing, however the scenery fools her.
pub proof fn scenery_is_not_blamed_on_forgetting(walk: Walk, index: Size) {
  require index < walk.stops.size
  require every stop in walk.stops { stop.background != :plain or stop.level == walk.target }
  claim walk.reading(index).forgetting == 0
}
