// A table with a row for each fact and a column for each bulletin.
import fields
import extra/data_table
import ../../src/script { Fact }
import ./squares { Square, SquareView }

pub data GridRow { position: Int, name: Text }

pub GridRow is fields.Fields

// `squares` is by fact, and then by bulletin.
pub view FactGrid(label: Str, facts: [Fact], squares: [List<Square>]) {
  live rows = List.filled_by(facts.size, at => GridRow { position: at, name: facts[at].label.name })
  live columns = columns_for(squares.first()?.size else 0)
  live table = data_table.table(@rows, row => "{row.position}", @columns)

  <div class="fact-grid">
    <data_table.Table table={@table} label={label} cards={false} class="pin-first">
      view cell(row, field) {
        if field.to_int() is some(at) {
          if squares.get(row.position)?.get(at) is some(square) {
            <SquareView square={square} unit={facts[row.position].label.unit}/>
          }
        } else {
          <strong>{row.name}</strong>
        }
      }
    </data_table.Table>
  </div>
}

// A bulletin's column has its position as its field.
fn columns_for(bulletin_count: Size) -> List<data_table.Column> {
  var columns: List<data_table.Column> = [data_table.column("name", "Fact", sortable: false)]
  for at in 0..bulletin_count {
    columns.push(data_table.column("{at}", "Bulletin {at + 1}", has_data: false))
  }

  columns
}
