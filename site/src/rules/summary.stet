// The few figures that sum up a finished walk.
import ./walk { Walk }

// `typical_miss` is the average distance from the borrowed glow, in either direction. `forgetting`
// is as it stood at the last stop. `strongest` is the stop whose scenery pushed her furthest, if
// any pushed her at all.
pub data Summary { typical_miss: F64, forgetting: Int, strongest: Size? }

pub fn summarize(walk: Walk) -> Summary {
  require walk.is_home()
  claim result.forgetting == walk.stops[10].level - walk.target
  claim (result.strongest is none) == every index in 0..11 { walk.reading(index).effect == 0 }
  claim if result.strongest is some(strongest) {
    strongest < 11 and walk.stops[strongest].background != :plain and every index in 0..11 {
      walk.reading(index).effect.abs() <= walk.reading(strongest).effect.abs()
    }
  }

  readings = walk.readings()
  hardest = readings.map(it => it.effect.abs()).max() else 0
  Summary {
    typical_miss: F64(readings.sum(it => it.miss.abs())) / F64(readings.size),
    forgetting: readings[readings.size - 1].drift,
    strongest: readings.find_where(it => it.effect != 0 and it.effect.abs() == hardest),
  }
}

pub fn Summary.headline(self) -> Str {
  if @typical_miss <= 3.0 { return "The stove catches at once." }
  if @typical_miss <= 7.0 { return "The stove catches, with a little coaxing." }
  if @typical_miss <= 12.0 { return "The stove smokes a while, and then catches." }
  "The stove catches at last, but it’s hardly the same coal."
}
