import fields
import extra/data_table
import ../rules/exercise { Exercise }
import ../rules/ledger { Place, account_of }
import ../rules/liquid { Liquid }
import ../words { capitalized }

data Row { liquid: Text, place: Text, before: Int, after: Int }
Row is fields.Fields

fn rows(exercise: Exercise) -> List<Row> {
  Liquid.all.flat_map(liquid => account_of(exercise, liquid)).map(it => Row {
    liquid: capitalized(it.liquid.label),
    place: name_of(it.place),
    before: it.before,
    after: it.after,
  })
}

fn name_of(place: Place) -> Text {
  match place {
    :tank(:tub) => "Tub"
    :tank(vessel) => vessel.label
    :hoses => "Hoses"
    :drain => "Drain"
    :floor => "Floor"
  }
}

// Each liquid's heading has its totals, which are the same before and after.
pub view Accounts(exercise: Exercise) {
  live columns = [
    data_table.column("liquid", "Liquid", sortable: false, hidden: true),
    data_table.column("place", "Where", sortable: false),
    data_table.column("before", "Liters before", sortable: false, numeric: true),
    data_table.column("after", "Liters after", sortable: false, numeric: true),
  ]
  live table =
    data_table.table(rows(exercise), row => "{row.liquid} {row.place}", @columns, is_paged: false)

  <section class="accounts">
    <h2>"Every liter accounted for"</h2>
    <data_table.GroupedTable table={@table} label="Every liter" group_by="liquid" cards={false}>
      view subtotal(group, field) {
        "{@table.rows_at(group.positions).sum(row => if field == "before" { row.before } else { row.after })}"
      }
    </data_table.GroupedTable>
  </section>
}
