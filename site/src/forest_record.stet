// The forest's record, with a row for each tree, and the plaque for one that's pointed at.
import fields
import extra/data_table
import widgets/dialog
import ./game
import ./pointer
import ./rules/forest { Entry }
import ./words

data Row { id: Int, name: Text, sprouted: Int?, parent: Text, given: Int, fell: Int? }
pub Row is fields.Fields

fn row_of(entry: Entry) -> Row {
  row = Row {
    id: entry.id,
    name: entry.name,
    sprouted: none,
    parent: "",
    given: entry.given,
    fell: entry.fell,
  }

  :sprouted(year, parent) = entry.origin else return row
  Row { ..row, sprouted: year, parent: words.parent(parent) }
}

pub view Forest(on.close) {
  live rows = forest.record(game.wood).map(row_of)
  live standing = @rows.count(row => row.fell is none)
  live columns = [
    data_table.column("name", "Tree"),
    data_table.column("sprouted", "Year sprouted", numeric: true),
    data_table.column("parent", "Parent"),
    data_table.column("given", "Nuts given", numeric: true),
    data_table.column("fell", "Year it fell", numeric: true),
  ]
  live table = data_table.table(@rows, row => "{row.id}", @columns)

  <dialog.Dialog class="record" aria-label="The forest" on.close={on.close()}>
    <h2 tabindex="-1" autofocus>"The forest"</h2>
    <p class="totals">
      "{@standing.with_noun("tree stands", "trees stand")}, and "
      "{(@rows.size - @standing).with_noun("has", "have")} fallen. "
      "They have given {@rows.sum(row => row.given).with_noun("nut", "nuts")}."
    </p>
    <data_table.Table
      table={@table}
      label="Each tree"
      class="rows"
      empty="No tree has sprouted yet."
    >
      view cell(row, field) {
        text = @table.cell_text(row, field)
        <span class.muted={row.fell is not none or text.is_empty()}>
          if text.is_empty() { "–" } else { {text} }
        </span>
      }
    </data_table.Table>
    if @table.page_count > 1 { <data_table.Footer table={@table}/> }
    <footer><button on.click={on.close()}>"Close"</button></footer>
  </dialog.Dialog>
}

pub view Plaque() {
  live record = forest.record(game.wood)

  <div class="plaque" role="status">
    if @record.first_where(it => it.id == pointer.target?.landmark_id()) is some(tree) {
      <b>{tree.name}</b>
      <p>{words.life_of(tree)}</p>
    }
  </div>
}
