import fields
import extra/data_table
import ../odds/chance { Chance }
import ../plot { Frame }
import ../session
import ../words

pub data Result { total: Int }
pub Result is fields.Fields

// Lists every result that either rule can give, with its exact chances.
pub view Results() {
  live frame = Frame.around(session.old_odds, session.house_odds, :exactly)
  live rows = List.filled_by(@frame.columns(), at => Result { total: @frame.first + at })
  live columns = [
    data_table.column("total", "Result"),
    chance_column("old_exactly", "Old rule, exactly"),
    chance_column("house_exactly", "House rule, exactly"),
    chance_column("old_at_least", "Old rule, at least"),
    chance_column("house_at_least", "House rule, at least"),
  ]
  live table = data_table.table(@rows, row => "{row.total}", @columns)

  <data_table.Table table={@table} label="Every result">
    view cell(row, field) {
      match field {
        "old_exactly" => <Exact chance={session.old_odds.exactly(row.total)}/>
        "house_exactly" => <Exact chance={session.house_odds.exactly(row.total)}/>
        "old_at_least" => <Exact chance={session.old_odds.at_least(row.total)}/>
        "house_at_least" => <Exact chance={session.house_odds.at_least(row.total)}/>
        else => <b>{words.number(row.total)}</b>
      }
    }
  </data_table.Table>
  <data_table.Footer table={@table}/>
}

fn chance_column(field: Str, label: Str) -> data_table.Column {
  data_table.column(field, label, numeric: true, cell_class: "wrap", has_data: false)
}

view Exact(chance: Chance) {
  if chance.is_impossible() {
    <span class="muted">"impossible"</span>
  } else if chance.is_certain() {
    <span>"certain"</span>
  } else {
    <span>"{chance.percent()} " <small>{chance.fraction()}</small></span>
  }
}
