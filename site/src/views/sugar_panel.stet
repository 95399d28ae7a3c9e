// Where each flavor's sugar is.
import fields
import extra/data_table { Column }
import ../kitchen
import ../rules/batch { Batch }
import ../rules/flavor { Flavor }
import ../rules/sugar { Sugar, sum_of }
import ../words
import ./swatches { Drop }

pub data FlavorRow { flavor: Flavor }
pub FlavorRow is fields.Fields

// Each column of weights has a heading, and the sugar that it counts.
fn places_in(made: Batch) -> List<(Text, Sugar)> {
  [(Text("Put in"), made.put_in)]
    + kitchen.letters.map(named => ("Rod {named.label}", made.rod(named).sugar))
    + [(Text("Tray"), sum_of(made.tray.map(cut => cut.sugar))), (Text("Offcuts"), made.offcuts)]
}

pub view SugarPanel() {
  live places = places_in(kitchen.current)
  live rows = Flavor.all
    .filter(flavor => kitchen.current.put_in.amount(flavor) > 0)
    .map(flavor => FlavorRow { flavor })
  live columns: List<Column> = [data_table.column("flavor", "Flavor", sortable: false)]
    + @places.map(
      ((heading, _)) => data_table.column(heading, heading, numeric: true, has_data: false)
    )
  live table = data_table.table(@rows, row => row.flavor.name, @columns)

  <section class="panel sugar-panel" aria-labelledby="sugar-title">
    <header><h2 id="sugar-title">"Where the sugar is"</h2></header>
    <data_table.Table table={@table} label="Where the sugar is" cards={false} class="pin-first">
      view cell(row, field) {
        match @places.first_where(((heading, _)) => heading == field) {
          some((_, held)) => "{words.weight(held.amount(row.flavor))}"
          none => <span class="flavor"><Drop taste={row.flavor}/>{row.flavor.label}</span>
        }
      }
    </data_table.Table>
  </section>
}
