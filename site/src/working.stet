// A close look at one marked card.
import extra/data_table
import ./assembly { Assembly }
import ./card { Card }
import ./drops { Drops }
import ./pipe_end { PipeEnd }
import ./sums
import ./titled_dialog { TitledDialog }
import ./what_if { WhatIf }

pub view Working(card: Card, on.close) {
  var assembly = card.assembly

  <TitledDialog title={card.title} is_wide on.close={on.close()}>
    <div class="bench">
      <div class="picture"><Drops assembly={@assembly}/><PipeEnd assembly={@assembly}/></div>
      <WhatIf assembly={edit @assembly} dealt={card.assembly}/>
    </div>
    <Steps assembly={@assembly}/>
  </TitledDialog>
}

view Steps(assembly: Assembly) {
  live columns = [
    data_table.column("name", "Part", sortable: false),
    data_table.column("sum", "Working", sortable: false),
    data_table.column(
      "resistance",
      "Resistance, {sums.unit(assembly.shape)}",
      sortable: false,
      numeric: true,
    ),
    data_table.column("drop", "Drop", sortable: false, numeric: true),
  ]
  live table = data_table.table(sums.steps(assembly), step => step.id, @columns)

  <data_table.Table table={@table} label="Resistances">
    view cell(step, field) {
      if field == "name" {
        <b class="step part-{step.part.name}">{step.name}</b>
      } else {
        "{@table.cell_text(step, field)}"
      }
    }
  </data_table.Table>
  <p class="watts">{sums.describe_flow(assembly)}</p>
}
