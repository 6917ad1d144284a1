// The stud book: every line that has hatched, and the family tree of the one that's chosen.
import fields
import icons { Icon }
import extra/data_table
import widgets/dialog
import ../dialogs
import ../rules/book { Book }
import ../rules/entry { Entry }
import ../rules/genes { Threat }
import ../session { bare_name_of, name_of }
import ./family_tree { FamilyTree }
import ./parts { Score }
import ./rename { RenameButton }

pub view StudBook() {
  <button class="ghost" on.click={dialogs.show_book(true)}>
    <Icon name={icons.network}/>"Stud book"
  </button>
  if dialogs.is_reading_book {
    <dialog.Dialog class="stud-book" aria-label="The stud book" on.close={dialogs.show_book(false)}>
      <header>
        <h2 tabindex="-1" autofocus>"The stud book"</h2>
        <button class="primary" on.click={dialogs.show_book(false)}>"Back to the fountain"</button>
      </header>
      <Pages/>
    </dialog.Dialog>
  }
}

// `line` is the name that she hatched with, and `name` is the one that's shown.
data Row { line: Text, name: Text, origin: Text, is_in_jar: Bool }
pub Row is fields.Fields

// The book has an order of its own, so no column sorts.
const columns = [
  data_table.column("name", "Line", sortable: false, width: 170, cell_class: "wrap"),
  data_table.column("origin", "From", sortable: false, cell_class: "wrap"),
] + Threat.all.map(threat => data_table.column(threat.name, threat.label, has_data: false))

fn row_of(entry: Entry, is_in_jar: Bool) -> Row {
  origin = match entry.source {
    :dug_up(year) => "Layer of {year}"
    :bred(mother, father) => "{name_of(mother)} × {name_of(father)}"
  }

  Row { line: entry.name, name: bare_name_of(entry.name), origin, is_in_jar }
}

view Pages() {
  var chosen: Text? = none
  live entries = session.game.entries()
  live by_name = Map.of(@entries, entry => (entry.name, entry))
  live book = Book(@entries)
  live in_jars = session.game.lines().map(jar => jar.name)
  live rows = @entries.map(entry => row_of(entry, @in_jars.has(entry.name)))
  live table = data_table.table(@rows, row => row.line, columns, is_paged: false)

  <p class="muted key">
    "Each threat shows her score, and then her stronger and weaker copy. A solid score was tested, and a dashed one is only worked out."
  </p>
  <data_table.Table
    table={@table}
    label="Lines"
    class="entries"
    empty="No line has hatched yet. Take a core, and hatch one of its eggs."
  >
    view cell(row, field) {
      if Threat.from_name(field) is some(threat) {
        bounds = @book.copies(row.line).against(threat)
        <span class="gene">
          <Score
            threat={threat}
            tested={@by_name.get(row.line)?.scores.against(threat)}
            bounds={bounds}
          />
          <span class="copies">{bounds.text()}</span>
        </span>
      } else if field == "name" {
        <span class="line">
          <button
            class="link row-link"
            aria-label="Family tree of {row.name}"
            aria-current={@chosen == row.line}
            on.click={@chosen = row.line}
          >
            {row.name}
          </button>
          if row.is_in_jar { <small class="muted in-jar">"in a jar"</small> }
          if @chosen == row.line { <RenameButton line={row.line}/> }
        </span>
      } else {
        <span class="origin">{row.origin}</span>
      }
    }
  </data_table.Table>
  <div aria-live="polite">
    if @chosen is some(name) and @by_name.has(name) {
      <FamilyTree name={name} entries={@by_name} book={@book}/>
    } else if not @entries.is_empty() {
      <p class="muted">"Choose a line to see her family tree."</p>
    }
  </div>
}
