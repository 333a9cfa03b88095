// What all her walks together say about each kind of background.
import fields
import extra/data_table
import ../rules/background { Background, kinds }
import ../rules/evidence { Estimate, Evidence, Verdict, gather, least_certain }
import ../rules/walk { Walk }
import ../rules/wording { either, estimate_text, verdict_text }
import ./verdict { VerdictText }
import ./walkers { EraseButton }

data Row { background: Text, stops: Int, mean: F64?, margin: F64?, verdict: Text, is_firm: Bool }

Row is fields.Fields

const columns = [
  data_table.column("background", "Background"),
  data_table.column("stops", "Stops"),
  data_table.column("mean", "Push", cell_class: "card-top"),
  data_table.column(
    "plot",
    "Left dimmer ↔ left brighter",
    sortable: false,
    cell_class: "wide-only",
    has_data: false,
  ),
  data_table.column("verdict", "To your eyes"),
]

// Her own notebook also says what she does about a firm verdict.
table what_she_does(verdict: Verdict) -> Str {
  :looks_brighter => ", so you shade it"
  :looks_dimmer   => ", so you fan it"
  else            => ""
}

fn row_for(gathered: Evidence) -> Row {
  (estimate, verdict) = (gathered.estimate(), gathered.verdict())
  Row {
    background: gathered.background.label,
    stops: gathered.pushes.size,
    mean: estimate?.mean,
    margin: estimate?.margin,
    verdict: "{verdict_text(verdict)}{what_she_does(verdict)}",
    is_firm: verdict.is_firm(),
  }
}

fn coming_next(candidates: [Background]) -> Text {
  names = either(candidates.map(kind => "the {kind.label.lower_ascii()}"))
  "Your next walk’s first scenery will be {names}, whose effect on you is least certain."
}

pub view NotebookPage(walks: List<Walk>) {
  live rows = kinds.map(kind => row_for(gather(walks, kind)))
  live table = data_table.table(@rows, row => row.background, columns)
  live reach = @rows.map(row => (row.mean else 0.0).abs() + (row.margin else 1.0)).max() else 1.0

  <section class="notebook">
    <header>
      <h3>"Your eyes, after {walks.size.with_noun("walk", "walks")}"</h3>
      <EraseButton/>
    </header>
    <p>
      "Each push is an average in levels, with forgetting taken out. The ± is a rough margin of doubt, which narrows as your stops agree. A “perhaps” is only a hint, and hints often vanish with more walks."
    </p>
    <data_table.Table table={@table} label="The effect of each background">
      view cell(row, field) {
        match (field, row.mean, row.margin) {
          ("mean", some(mean), some(margin)) => "{estimate_text(Estimate { mean, margin })}"
          ("plot", some(mean), some(margin)) => <Interval
            estimate={Estimate { mean, margin }}
            reach={@reach}
          />
          ("plot", _, _) => ""
          ("verdict", _, _) => <VerdictText words={row.verdict} is_firm={row.is_firm}/>
          else => "{@table.cell_text(row, field)}"
        }
      }
    </data_table.Table>
    <p class="next">{coming_next(least_certain(walks))}</p>
  </section>
}

// `reach` is how many levels there are from the middle to each end.
view Interval(estimate: Estimate, reach: F64) {
  center = 50.0 + 47.0 * estimate.mean / reach
  spread = 47.0 * estimate.margin / reach

  <svg class="interval" aria-hidden="true">
    <line class="zero" x1="50%" x2="50%" y1="0" y2="100%"/>
    <line
      class="margin"
      x1="{(center - spread).to_fixed(1)}%"
      x2="{(center + spread).to_fixed(1)}%"
      y1="50%"
      y2="50%"
    />
    <circle cx="{center.to_fixed(1)}%" cy="50%" r="5"/>
  </svg>
}
