// A column for each ember, which splits its miss into forgetting and the scenery's push.
import ../rules/walk { Reading, Walk }
import ../rules/wording { signed }

// In pixels. The margin leaves room for a label beyond the longest bar.
const plot_height = 190.0
const margin = 26.0

// A walk with only small misses isn't stretched to look like a bad one.
const least_range = 20

// The misses that are drawn at the top and the bottom.
data Scale { top: Int, bottom: Int }

fn Scale.of(readings: [Reading]) -> Scale {
  highest = max(readings.map(it => it.miss).max() else 0, 0)
  lowest = min(readings.map(it => it.miss).min() else 0, 0)
  slack = max(least_range - (highest - lowest), 0).ceil_div(2)
  Scale { top: highest + slack, bottom: lowest - slack }
}

fn Scale.y(self, miss: Int) -> F64 {
  margin + plot_height * F64(@top - miss) / F64(@top - @bottom)
}

pub view Chart(walk: Walk) {
  live readings = walk.readings()
  live scale = Scale.of(@readings)
  live column_width = 100.0 / F64(@readings.size + 1)

  <svg
    class="chart"
    height={plot_height + 2.0 * margin}
    role="img"
    aria-label="Each miss, split into forgetting and the scenery’s push. The table of stops has the same figures."
  >
    <line class="borrowed" x1="0" x2="100%" y1={@scale.y(0)} y2={@scale.y(0)}/>
    <text class="axis" x="0" y={@scale.y(0) - 9.0}>"↑"<tspan>" brighter"</tspan></text>
    <text class="axis" x="0" y={@scale.y(0) + 18.0}>"↓"<tspan>" dimmer"</tspan></text>
    for index, reading in @readings key index {
      <svg x="{@column_width * F64(index + 1)}%" width="{@column_width}%">
        <Column reading={reading} scale={@scale} is_plain={walk.stops[index].background == :plain}/>
      </svg>
    }
  </svg>

  // On a phone, the columns aren't under their embers, so they have names of their own.
  <ol class="names" aria-hidden="true">
    for index, stop in walk.stops key index { <li>{stop.background.short_label}</li> }
  </ol>
  <ul class="legend">
    // In a narrow window, the axis has room only for its arrows.
    <li class="directions">"↑ Up is brighter, and ↓ down is dimmer"</li>
    <li><i class="forgetting"></i>"Forgetting, measured at the plain walls"</li>
    <li><i class="push"></i>"The scenery’s push, on top of that"</li>
    <li><i class="left"></i>"Where you left the ember"</li>
  </ul>
}

view Column(reading: Reading, scale: Scale, is_plain: Bool) {
  (zero, forgetting, miss) = (scale.y(0), scale.y(reading.forgetting), scale.y(reading.miss))
  figure = if is_plain { reading.forgetting } else { reading.push }

  <rect
    class="forgetting"
    width="100%"
    y={min(zero, forgetting)}
    height={(forgetting - zero).abs()}
  />
  <line class="memory" x1="0" x2="100%" y1={forgetting} y2={forgetting}/>
  <rect
    class="push"
    x="34%"
    width="32%"
    y={min(forgetting, miss)}
    height={(miss - forgetting).abs()}
  />
  <circle class="left" cx="50%" cy={miss} r="5"/>
  <text
    class="figure"
    class.plain={is_plain}
    x="50%"
    y={if figure < 0 { miss + 21.0 } else { miss - 11.0 }}
  >
    {signed(figure)}
  </text>
}
