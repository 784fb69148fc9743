// How she has done with each kind of symmetry, over all the patterns that she has finished.
import fields
import extra/data_table
import ../rules/notebook { Notebook }
import ../rules/skill { Skill, Slip }
import ../state/workshop

data Line { symmetry: Text, found: Int, missed: Int, imagined: Int, standing: Text }
pub Line is fields.Fields

pub view EyeTable() {
  live lines = Skill.all.map(skill => line_for(skill, workshop.notebook))
  live columns = [
    data_table.column("symmetry", "Symmetry", sortable: false),
    data_table.column("found", "Found", sortable: false, numeric: true),
    data_table.column("missed", "Missed", sortable: false, numeric: true),
    data_table.column("imagined", "Imagined", sortable: false, numeric: true),
    data_table.column("standing", "Lately", sortable: false),
  ]
  live table = data_table.table(@lines, line => line.symmetry, @columns)

  <p class="muted">
    "This covers the patterns that you've finished. Whatever you miss or imagine comes back as a "
    "near miss, until you get it right."
  </p>
  <data_table.Table table={@table} label="Your eye" cards={false}>
    view cell(line, field) {
      if field == "standing" and line.standing != "" {
        <span
          class="badge"
          class.success={line.standing == sure}
          class.warning={line.standing != sure}
        >
          {line.standing}
        </span>
      } else {
        "{@table.cell_text(line, field)}"
      }
    }
  </data_table.Table>
}

fn line_for(skill: Skill, notebook: Notebook) -> Line {
  tally = notebook.tally(skill)
  misses = notebook.urgency(Slip { skill, way: :missed }) > 0
  imagines = notebook.urgency(Slip { skill, way: :imagined }) > 0
  Line {
    symmetry: skill.label,
    found: tally.found,
    missed: tally.missed,
    imagined: tally.imagined,
    standing: standing(misses, imagines, tally.found > 0),
  }
}

const sure = "Sure"

table standing(misses: Bool, imagines: Bool, has_found: Bool) -> Str {
  true  | true  | _     => "Unsure"
  true  | false | _     => "Missing it"
  false | true  | _     => "Imagining it"
  false | false | true  => sure
  false | false | false => ""
}
