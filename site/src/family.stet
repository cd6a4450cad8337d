// The family's record, with a row for each year that has ended.
import fields
import extra/data_table
import widgets/dialog
import ./game
import ./rules/calendar { squirrel_name }
import ./rules/pantry { tally }
import ./rules/wood { Wood }

data Row {
  year: Int,
  name: Text,
  given: Int,
  picked: Int,
  eaten: Int,
  stolen: Int,
  sprouted: Int,
  mushrooms: Int,
  kits: Int,
  is_wild: Bool,
}

pub Row is fields.Fields

fn rows_of(wood: Wood) -> List<Row> {
  List.filled_by(wood.family.size, i => {
    nuts = wood.nuts_of(i + 1)
    counts = tally(nuts)
    Row {
      year: i + 1,
      name: squirrel_name(i + 1),
      given: nuts.count(nut => not nut.is_picked()),
      picked: nuts.count(nut => nut.is_picked()),
      eaten: counts.eaten,
      stolen: counts.stolen,
      sprouted: counts.sprouted,
      mushrooms: wood.family[i].mushrooms,
      kits: wood.family[i].kits,
      is_wild: wood.family[i].is_wild,
    }
  })
}

pub view Family(on.close) {
  live rows = rows_of(game.wood)
  live columns = [
    data_table.column("name", "Squirrel"),
    data_table.column("year", "Year", numeric: true),
    data_table.column("given", "Given", numeric: true),
    data_table.column("picked", "Picked", numeric: true),
    data_table.column("eaten", "Eaten", numeric: true),
    data_table.column("stolen", "Stolen", numeric: true),
    data_table.column("sprouted", "Sprouted", numeric: true),
    data_table.column("mushrooms", "Mushrooms", numeric: true),
    data_table.column("kits", "Kits", numeric: true),
  ]
  live table = data_table.table(@rows, row => "{row.year}", @columns)

  <dialog.Dialog class="record" aria-label="The family" on.close={on.close()}>
    <h2>"The family"</h2>
    if @rows.is_empty() {
      <p>"Bramble is the first of her line. Her year will be written here in the spring."</p>
    } else {
      <p class="totals">
        "So far they have raised {@rows.sum(row => row.kits).with_noun("kit", "kits")} and planted "
        "{@rows.sum(row => row.sprouted).with_noun("tree", "trees")}."
      </p>
      <data_table.Table table={@table} label="Each year" class="rows">
        view cell(row, field) {
          // A fate has the color that the ledger gives it.
          <span
            class.eaten={field == "eaten"}
            class.stolen={field == "stolen"}
            class.sprouted={field == "sprouted"}
          >
            {@table.cell_text(row, field)}
          </span>
          if field == "name" and row.is_wild { " " <span class="badge">"Wild year"</span> }
        }
      </data_table.Table>
      if @table.page_count > 1 { <data_table.Footer table={@table}/> }
    }
    <footer><button autofocus on.click={on.close()}>"Close"</button></footer>
  </dialog.Dialog>
}
