// The few figures that sum up a finished walk.
import ./walk { Walk, average_miss }

// `forgetting` is as it stood at the last stop. `strongest` is the stop whose scenery pushed her
// furthest, if any pushed her at all.
pub data Summary { average_miss: F64, forgetting: Int, strongest: Size? }

pub fn summarize(walk: Walk) -> Summary {
  require walk.is_home()
  claim result.forgetting == walk.stops[10].level - walk.target
  claim (result.strongest is none) == every index in 0..11 { walk.reading(index).push == 0 }
  claim if result.strongest is some(strongest) {
    strongest < 11 and walk.stops[strongest].background != :plain and every index in 0..11 {
      walk.reading(index).push.abs() <= walk.reading(strongest).push.abs()
    }
  }

  readings = walk.readings()
  hardest = readings.map(it => it.push.abs()).max() else 0
  Summary {
    average_miss: average_miss(walk.total_miss()),
    forgetting: readings[readings.size - 1].forgetting,
    strongest: readings.find_where(it => it.push != 0 and it.push.abs() == hardest),
  }
}

pub fn Summary.headline(self) -> Str {
  if @average_miss <= 3.0 { return "The stove catches at once." }
  if @average_miss <= 7.0 { return "The stove catches, with a little coaxing." }
  if @average_miss <= 12.0 { return "The stove smokes a while, and then catches." }
  "The stove catches at last, but it’s hardly the same coal."
}
