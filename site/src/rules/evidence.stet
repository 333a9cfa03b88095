// What her walks so far say about each kind of background, and which kind they say least about.
import ./background { Background, kinds }
import ./uncertainty { Variance, are_most_uncertain, is_as_uncertain, is_beyond }
import ./walk { Walk }

// The push that was measured at each of her stops at one kind of background.
pub data Evidence { background: Background, pushes: List<Int> }

pub fn gather(walks: [Walk], background: Background) -> Evidence {
  claim result.background == background
  claim result.pushes == pushes(walks, background)
  claim result.pushes.size == walks.sum(walk => visits(walk, background))

  Evidence { background, pushes: walks.flat_map(walk => pushes_on(walk, background)) }
}

// The push at each of her stops at this background, in the order that she made them.
pub spec fn pushes(walks: [Walk], background: Background) -> List<Int> {
  walks.flat_map(walk => pushes_before(walk, walk.stops.size, background))
}

spec fn pushes_before(walk: Walk, end: Int, background: Background) -> List<Int> {
  require 0 <= end <= walk.stops.size
  claim result.size == walk.stops[..end].count(stop => stop.background == background)

  range_list(0, end)
    .filter(index => walk.stops[index].background == background)
    .map(index => walk.reading(index).push)
}

spec fn visits(walk: Walk, background: Background) -> Int {
  walk.stops.count(stop => stop.background == background)
}

fn pushes_on(walk: Walk, background: Background) -> List<Int> {
  claim result == pushes_before(walk, walk.stops.size, background)
  claim result.size == visits(walk, background)

  var found = List<Int>()
  for index, stop in walk.stops {
    invariant found == pushes_before(walk, index, background)

    if stop.background == background { found.push(walk.reading(index).push) }
  }

  found
}

// Whether no kind of scenery is more uncertain than this one, going by the pushes on these walks.
pub spec fn is_least_certain(walks: [Walk], kind: Background) -> Bool {
  kind != :plain
    and every other in kinds { is_as_uncertain(pushes(walks, kind), pushes(walks, other)) }
}

// The kinds whose push is least certain. There are several if they tie.
pub fn least_certain(walks: [Walk]) -> List<Background> {
  claim not result.is_empty()
  claim result == kinds.filter(kind => is_least_certain(walks, kind))

  samples = kinds.map(kind => gather(walks, kind).pushes)
  are_least_certain = are_most_uncertain(samples)
  prove every at, kind in kinds { are_least_certain[at] == is_least_certain(walks, kind) }
  var chosen = List<Background>()
  for at, kind in kinds {
    if are_least_certain[at] { chosen.push(kind) }
  }

  chosen
}

// However wildly she has done elsewhere, no kind is passed over while she has never met it.
pub proof fn untried_kinds_come_first(walks: [Walk], untried: Background) {
  require untried != :plain and walks.sum(walk => visits(walk, untried)) == 0
  claim every chosen in least_certain(walks) { walks.sum(walk => visits(walk, chosen)) == 0 }

  prove every kind: Background {
    pushes(walks, kind).size == walks.sum(walk => visits(walk, kind))
  } by {
    one_push_for_each_visit(walks, kind)
  }
}

proof fn one_push_for_each_visit(walks: [Walk], kind: Background) {
  claim pushes(walks, kind).size == walks.sum(walk => visits(walk, kind))

  if walks.last() is some(last) {
    spec earlier = walks[..walks.size - 1]
    one_push_for_each_visit(earlier, kind)
  }
}

// The margin, in standard errors. It's wide because six kinds are judged after every walk, and
// because stops that share a plain wall also share its error.
const margin_errors = 4

// The true push is very probably within `margin` of `mean`.
pub data Estimate { mean: F64, margin: F64 }

pub fn Evidence.estimate(self) -> Estimate? {
  claim (result is none) == @pushes.is_empty()

  if @pushes.is_empty() { return none }
  variance = Variance.of(@pushes)
  Estimate {
    mean: F64(@pushes.sum()) / F64(@pushes.size),
    margin: F64(margin_errors) * (F64(variance.over) / F64(variance.under)).sqrt(),
  }
}

pub type Verdict =
  | untried
  | unclear
  | perhaps_brighter
  | perhaps_dimmer
  | looks_brighter
  | looks_dimmer

pub fn Verdict.is_firm(self) -> Bool { self is :looks_brighter | :looks_dimmer }

// If a background makes the ember look brighter, she shades it, so its push is negative.
pub fn Evidence.verdict(self) -> Verdict {
  spec is_firm = @pushes.size >= 3 and is_beyond(@pushes, 4)
  spec is_hint = not is_firm and @pushes.size >= 2 and is_beyond(@pushes, 2)
  claim (result == :untried) == @pushes.is_empty()
  claim (result == :looks_brighter) == (is_firm and @pushes.sum() < 0)
  claim (result == :looks_dimmer) == (is_firm and @pushes.sum() > 0)
  claim (result == :perhaps_brighter) == (is_hint and @pushes.sum() < 0)
  claim (result == :perhaps_dimmer) == (is_hint and @pushes.sum() > 0)

  if @pushes.is_empty() { return :untried }
  is_shaded = @pushes.sum() < 0
  if @pushes.size >= 3 and uncertainty.stands_out(@pushes, margin_errors) {
    if is_shaded { :looks_brighter } else { :looks_dimmer }
  } else if @pushes.size >= 2 and uncertainty.stands_out(@pushes, margin_errors / 2) {
    if is_shaded { :perhaps_brighter } else { :perhaps_dimmer }
  } else {
    :unclear
  }
}
