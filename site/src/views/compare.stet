// Everyone who has finished a walk: who is best, and who is fooled by what.
import fields
import extra/data_table { Query }
import widgets/dialog
import ../rules/background { Background, kinds }
import ../rules/evidence { Evidence, gather }
import ../rules/household { Walker }
import ../rules/ranking { standings }
import ../rules/wording { estimate_text, verdict_text }
import ./verdict { VerdictText }

// `at` is her place among the walkers.
data Row { at: Int, rank: Int, name: Text, walks: Int, best: F64 }
Row is fields.Fields

const name_column = data_table.column("name", "Walker", sortable: false)

const ranking_columns = [
  data_table.column("rank", "Rank", sortable: false),
  name_column,
  data_table.column("walks", "Walks", sortable: false),
  data_table.column("best", "Best walk", sortable: false),
]

const eye_columns = [name_column]
  + kinds.map(kind => data_table.column(kind.name, kind.label, cell_class: "wrap", has_data: false))

pub view Comparison(walkers: List<Walker>, on.close) {
  live rows = standings(walkers).map(standing => Row {
    at: standing.at,
    rank: standing.rank,
    name: walkers[standing.at].name,
    walks: walkers[standing.at].notebook.walks.size,
    best: standing.best_average_miss(),
  })

  live one_page = Query { page_size: walkers.size }
  live ranking = data_table.table(@rows, row => "{row.at}", ranking_columns, @one_page)
  live eyes = data_table.table(@rows, row => "{row.at}", eye_columns, @one_page)

  <dialog.Dialog class="comparison" aria-label="Compare eyes" on.close={on.close()}>
    <header>
      <h2>"Compare eyes"</h2>
      <button on.click={on.close()}>"Close"</button>
    </header>
    <section class="ranking">
      <p>"A walker’s best walk is the one with the lowest average miss, in levels."</p>
      <data_table.Table table={@ranking} label="Best walks" cards={false}>
        view cell(row, field) {
          match field {
            "name" => <bdi>{row.name}</bdi>
            "best" => "{row.best.to_fixed(1)}"
            else => "{@ranking.cell_text(row, field)}"
          }
        }
      </data_table.Table>
    </section>
    <section class="eyes">
      <h3>"Who is fooled by what"</h3>
      <p>"Each has the push, ± and verdict from that walker’s own notebook."</p>
      <data_table.Table table={@eyes} label="Each background’s effect on each walker">
        view cell(row, field) {
          if Background.from_name(field) is some(kind) {
            <Finding gathered={gather(walkers[row.at].notebook.walks, kind)}/>
          } else {
            <bdi>{row.name}</bdi>
          }
        }
      </data_table.Table>
    </section>
  </dialog.Dialog>
}

// What one walker's stops say about one kind of background.
view Finding(gathered: Evidence) {
  verdict = gathered.verdict()

  <div class="finding" class.stands-out={verdict.is_firm()}>
    <b>
      if gathered.estimate() is some(estimate) { {estimate_text(estimate)} }
    </b>
    " "
    <VerdictText words={verdict_text(verdict)} is_firm={verdict.is_firm()}/>
  </div>
}
