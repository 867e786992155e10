// The form's two tables: each section's time, and how each figure was taken to be said.
import fields
import extra/data_table { column }
import ../adjudication { Part }
import ../clock_text { show }
import ../desk
import ../spoken/phrases
import ../spoken/syllables
import ./stamp { Indent }

// A form has no second page to turn to.
const one_page = data_table.Query { page_size: 10_000 }

data SectionRow {
  id: Int,
  depth: Int,
  title: Text,
  start: Text,
  end: Text,
  length: Text,
  verdict: Text,
}

SectionRow is fields.Fields

live section_columns = [
  column("title", "Section", sortable: false),
  column("verdict", "At the bell", sortable: false),
  column("start", "From", sortable: false, numeric: true),
  column("end", "To", sortable: false, numeric: true),
  column("length", "Takes", sortable: false, numeric: true),
]

fn section_row(part: Part) -> SectionRow {
  SectionRow {
    id: part.position,
    depth: part.depth,
    title: part.title,
    start: show(part.start),
    end: show(part.end),
    // A subheading's seconds are counted in its main section, so that the column adds up.
    length: if part.depth == 0 { show(part.length) } else { "included" },
    verdict: part.stamp.label,
  }
}

pub view SectionTimes() {
  live table = data_table.table(
    desk.parts.map(section_row),
    row => "{row.id}",
    @section_columns,
    query: one_page,
  )

  <data_table.Table
    class="ledger section-times"
    table={@table}
    label="Time by section"
    cards={false}
  >
    view cell(row, field) {
      if field == "title" { <Indent depth={row.depth}/> }
      <span class.subheading={row.depth > 0}>{@table.cell_text(row, field)}</span>
    }
  </data_table.Table>
  <p class="total">
    <span>"The whole speech"</span><time>{show(desk.form.timeline.total())}</time>
  </p>
}

data FigureRow { written: Text, spoken: Text, length: Text }
FigureRow is fields.Fields

live figure_columns = [
  column("written", "Written", sortable: false),
  column("spoken", "Said", sortable: false),
  column("length", "Takes", sortable: false, numeric: true),
]

fn figure_rows() -> List<FigureRow> {
  var rows = List<FigureRow>()
  for sentence in desk.form.timeline.speech.sentences {
    for phrase in sentence.phrases {
      spoken = phrase.spoken else continue
      seconds = desk.pace.exact_seconds(syllables.count(spoken))
      row = FigureRow {
        written: phrases.bare(phrase.text),
        spoken,
        length: "{seconds.to_fixed(1)}s",
      }

      if not rows.has(row) { rows.push(row) }
    }
  }

  rows
}

pub view Figures() {
  live table = data_table.table(
    figure_rows(),
    row => "{row.written} {row.spoken}",
    @figure_columns,
    query: one_page,
  )

  <data_table.Table
    class="ledger figures"
    table={@table}
    label="Figures as spoken"
    empty="This speech has no figures or dates."
    cards={false}
  />
}
