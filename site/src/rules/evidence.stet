// What her walks so far say about each kind of background, and which kind they say least about.
import ./background { Background, kinds }
import ./walk { Walk }

// Before there's any evidence, one match is assumed to be off by about this many levels.
const assumed_scatter = 5

// Uncertainty is kept as a whole number of these parts of a squared level, so ties are exact.
const parts = 10_000

// The effect that was measured at each of her stops at one kind of background.
pub data Evidence { background: Background, effects: List<Int> }

pub fn gather(walks: [Walk], background: Background) -> Evidence {
  claim result.background == background
  claim result.effects == pushes(walks, background)
  claim result.effects.size == walks.sum(walk => visits(walk, background))

  Evidence { background, effects: walks.flat_map(walk => effects_on(walk, background)) }
}

// The push at each of her stops at this background, in the order that she made them.
pub spec fn pushes(walks: [Walk], background: Background) -> List<Int> {
  walks.flat_map(walk => pushes_before(walk, walk.stops.size, background))
}

spec fn pushes_before(walk: Walk, end: Int, background: Background) -> List<Int> {
  range_list(0, end)
    .filter(index => walk.stops[index].background == background)
    .map(index => walk.reading(index).effect)
}

spec fn visits(walk: Walk, background: Background) -> Int {
  walk.stops.count(stop => stop.background == background)
}

fn effects_on(walk: Walk, background: Background) -> List<Int> {
  claim result == pushes_before(walk, walk.stops.size, background)
  claim result.size == visits(walk, background)

  var effects = List<Int>()
  for index, stop in walk.stops {
    invariant effects == pushes_before(walk, index, background)

    if stop.background == background { effects.push(walk.reading(index).effect) }
  }

  effects
}

// The variance of the mean effect. It shrinks as stops are added, and grows as they disagree. The
// assumed scatter counts as one more stop, so that two which agree by luck don't settle the matter.
fn variance(effects: [Int]) -> Int {
  count: Int = effects.size
  if count == 0 { return 0 }
  total = effects.sum()
  disagreement = count * effects.sum(effect => effect * effect) - total * total
  parts * (count * assumed_scatter * assumed_scatter + disagreement) / (count * count * count)
}

// These sort by how little is known, and nothing is less certain than a kind that's never been
// tried.
pub fn Evidence.uncertainty(self) -> (Bool, Int) { (@effects.is_empty(), variance(@effects)) }

// The kinds whose effect is least certain. There are several if they tie.
pub fn least_certain(walks: [Walk]) -> List<Background> {
  claim not result.is_empty()
  claim every chosen in result { chosen != :plain }
  claim every chosen in result {
    every other in kinds {
      gather(walks, other).uncertainty() <= gather(walks, chosen).uncertainty()
    }
  }

  most = kinds.map(kind => gather(walks, kind).uncertainty()).max() else panic("there are kinds")
  kinds.filter(kind => gather(walks, kind).uncertainty() == most)
}

// However wildly she has done elsewhere, no kind is passed over while she has never met it.
pub proof fn untried_kinds_come_first(walks: [Walk], untried: Background) {
  require untried != :plain and walks.sum(walk => visits(walk, untried)) == 0
  claim every chosen in least_certain(walks) { walks.sum(walk => visits(walk, chosen)) == 0 }
}

// `margin` is two standard errors, so the true effect is probably within that of `mean`.
pub data Estimate { mean: F64, margin: F64 }

pub fn Evidence.estimate(self) -> Estimate? {
  claim (result is none) == @effects.is_empty()

  if @effects.is_empty() { return none }
  Estimate {
    mean: F64(@effects.sum()) / F64(@effects.size),
    margin: 2.0 * (F64(variance(@effects)) / F64(parts)).sqrt(),
  }
}

pub type Verdict = untried | unclear | looks_brighter | looks_dimmer

// If a background makes the ember look brighter, she shades it, so its effect is negative. One stop
// is never enough to go by.
pub fn Evidence.verdict(self) -> Verdict {
  estimate = @estimate() else return :untried
  if @effects.size < 2 or estimate.mean.abs() <= estimate.margin { return :unclear }
  if estimate.mean < 0.0 { :looks_brighter } else { :looks_dimmer }
}
