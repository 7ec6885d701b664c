// The staff's table of one problem's explanations. It keeps the server's order until someone sorts
// it.
import fields
import icons { Icon }
import extra/data_table { Column }
import ../../src/pin_shapes { ListedPin }
import ./pin_parts { PinEditor, Subject, UnpinButton, range_text }

data Line { id: Text, range: Text, slip: Text, students: Int }

Line is fields.Fields

fn Line.new(listed: ListedPin, unit: Str) -> Line {
  explanation = listed.editable.explanation
  Line {
    id: listed.editable.id,
    range: range_text(explanation, unit),
    slip: explanation.slip,
    students: listed.reach,
  }
}

pub view PinTable(problem_id: Text, unit: Text, listed: List<ListedPin>) {
  live columns: List<Column> = [
    data_table.column("range", "Range", sortable: false),
    data_table.column("slip", "Slip", cell_class: "wrap"),
    data_table.column("students", "Students reached"),
    data_table.actions_column("Actions", width: 150),
  ]
  live table = data_table.table(listed.map(it => Line(it, unit)), line => line.id, @columns)
  var subject: Subject? = none

  <div class="row pins-heading">
    <h2>"Explanations"</h2>
    if @subject is none {
      <button class="end" on.click={@subject = :new}>
        <Icon name={icons.plus}/>"Add an explanation"
      </button>
    }
  </div>
  if @subject is some(:saved(id)) {
    <PinEditor
      key={id}
      problem_id={problem_id}
      id={id}
      saved={pin_parts.find(listed, id)?.explanation}
      on.close={@subject = none}
    />
  } else if @subject is some(:new) {
    <PinEditor problem_id={problem_id} on.close={@subject = none}/>
  }
  <data_table.Table
    table={@table}
    label="Explanations"
    empty="No slip has been explained yet."
    class="explanations"
  >
    view cell(line, field) {
      match field {
        "range" => <span class="quantity">{line.range}</span>
        "slip" => <span class="slip"><Icon name={icons.pin}/>{line.slip}</span>
        "actions" => if pin_parts.find(listed, line.id) is some(editable) {
          <span class="pin-buttons">
            <button
              class="small"
              aria-label="Edit “{line.slip}”"
              disabled={@subject is not none}
              on.click={@subject = :saved(line.id)}
            >
              "Edit"
            </button>
            <UnpinButton
              problem_id={problem_id}
              editable={editable}
              aria-label="Unpin “{line.slip}”"
            />
          </span>
        }
        else => "{@table.cell_text(line, field)}"
      }
    }
  </data_table.Table>
  <data_table.Footer table={@table}/>
}
