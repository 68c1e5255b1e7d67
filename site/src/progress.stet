// How each marked hand went.
import fields
import extra/data_table
import ./certificate { Certificate }
import ./dealer { hand_size }
import ./lessons
import ./mistake_list { MistakeList }
import ./session { Outcome }
import ./start_over { StartOver }
import ./study
import ./titled_dialog { TitledDialog }

data Row { hand: Int, right: Int, finding: Text }
pub Row is fields.Fields

fn newest_first(outcomes: [Outcome]) -> List<Row> {
  var rows = List<Row>()
  for at, outcome in reverse outcomes {
    rows.push(Row { hand: at + 1, right: outcome.right, finding: finding(outcome) })
  }

  rows
}

fn finding(outcome: Outcome) -> Text {
  if outcome.right == hand_size { return "Sorted by resistance" }
  if outcome.named.is_empty() { return "No mistaken rule stood out" }
  beliefs = outcome.named.map(mistake => "“{lessons.belief(mistake)}”").join(" or ")
  if outcome.is_hint { "A hint of {beliefs}" } else { beliefs }
}

pub view Progress(on.close) {
  live outcomes = study.current.outcomes()

  <TitledDialog title="Your progress" on.close={on.close()}>
    if @outcomes.is_empty() {
      <p class="muted">
        "Once you've had a hand marked, its score and its diagnosis will be here."
      </p>
    } else {
      <div class="summary">
        if study.standing.finish is some(finish) { <Certificate finish={finish}/> }
        <MistakeList standing={study.standing}/>
      </div>
      <Hands rows={newest_first(@outcomes)}/>
      <footer>
        <p>"{@outcomes.sum(it => it.right)} of {@outcomes.size * hand_size} cards right in all"</p>
        <StartOver on.done={on.close()}/>
      </footer>
    }
  </TitledDialog>
}

view Hands(rows: List<Row>) {
  live columns = [
    data_table.column("hand", "Hand"),
    data_table.column("right", "Right"),
    data_table.column("finding", "Diagnosis"),
  ]
  live table = data_table.table(rows, row => "{row.hand}", @columns)

  <data_table.Table table={@table} label="Marked hands">
    view cell(row, field) {
      if field == "hand" { <span class="narrow-only">"Hand "</span> }
      if field == "right" {
        <span class="pips" aria-hidden="true">
          for at in 0..hand_size { <i class.lit={at < row.right}></i> }
        </span>
      }
      "{@table.cell_text(row, field)}"
    }
  </data_table.Table>
  if @table.page_count > 1 { <data_table.Footer table={@table}/> }
}
