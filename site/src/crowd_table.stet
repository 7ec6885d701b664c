// The staff's table of threads. It keeps the server's order until someone sorts it.
import fields
import icons { Icon }
import extra/data_table { Column, FilterOption, Query }
import ../../share/notation { NumberText, value_of }
import ../../share/number { Digits, Number }
import ../../src/crowds { Crowd }
import ../../src/rows { Problem }
import ./quantities { note_text, quantity, thread_address }
import ./thread_parts { Verdict }

type Status = unexplained | explained | right

data Line {
  problem_id: Text,
  number: Number,
  digits: Digits,
  answer: Text,
  note: Text,
  filter_label: Text,  // its problem, as the Problem filter names it
  title: Text,
  assignment: Text,
  students: Int,
  stuck: Int,
  replies: Int,
  unread: Int,
  status: Status,
  slip: Text,
  found_by: Text = "",
}

Line is fields.Fields

fn Line.new(crowd: Crowd, problem: Problem, filter_label: Text) -> Line {
  summary = crowd.summary
  Line {
    problem_id: crowd.problem_id,
    number: summary.number,
    digits: problem.digits,
    answer: quantity(summary.number, problem),
    note: summary.note.map(note_text) else "",
    filter_label,
    title: problem.title,
    assignment: problem.assignment,
    students: summary.headcount,
    stuck: crowd.stuck,
    replies: summary.reply_count,
    unread: summary.unread,
    status: status_of(summary.is_correct, is_pinned: summary.slip is not none),
    slip: summary.slip else "",
  }
}

// Gives each problem's id a different name. Twins in one assignment are numbered.
fn filter_choices(problems: Map<Text, Problem>) -> Map<Text, Text> {
  var choices = Map<Text, Text>(), taken = Set<Text>()
  for id, problem in problems {
    name: Text = "{problem.title.trim()} · {problem.assignment}"
    var choice = copy name, count = 1
    while taken.has(choice) {
      count += 1
      choice = "{name} ({count})"
    }

    taken.add(choice)
    choices[id] = choice
  }

  choices
}

// The table only searches text. So if the search is a number, it's added to the text of each line
// that it would land in.
fn with_landings(take lines: List<Line>, sought: NumberText?) -> List<Line> {
  search = sought else return lines
  number = value_of(search)
  for edit line in lines {
    if number.rounded(line.digits) == line.number { line.found_by = search }
  }

  lines
}

table status_of(is_correct: Bool, is_pinned: Bool) -> Status {
  true  | _     => :right
  false | true  => :explained
  false | false => :unexplained
}

fn columns(names_problem: Bool) -> List<Column> {
  statuses = [
    FilterOption { value: "unexplained", label: "Not explained yet" },
    FilterOption { value: "explained", label: "Explained" },
  ]
  all: List<Column> = [
    data_table.column("answer", "Result", sortable: false, also_shows: ["note", "found_by"]),
    data_table.column("filter_label", "Problem", filter: true, cell_class: "wrap"),
    data_table.column("students", "Students"),
    data_table.column("stuck", "Still stuck"),
    data_table.column("replies", "Replies"),
    data_table.column("status", "Explanation", options: statuses, cell_class: "wrap", also_shows: [
      "slip",
    ]),
  ]
  all.filter(column => names_problem or column.field != "filter_label")
}

pub view CrowdTable(
  crowds: List<Crowd>,
  problems: Map<Text, Problem>,
  names_problem: Bool,
  empty: Str,
) {
  var query = Query {}
  live choices = filter_choices(problems)
  live lines = crowds.filter_map(crowd => {
    Line(crowd, try problems.get(crowd.problem_id), try @choices.get(crowd.problem_id))
  })

  live sought = NumberText.of(@query.search)
  live searched = with_landings(@lines, @sought)
  live largest = crowds.first()?.summary.headcount else 1
  live table = data_table.table(
    @searched,
    line => "{line.problem_id} {line.answer}",
    columns(names_problem),
    @query,
    on.query: @query = value,
  )

  <data_table.DataTable table={@table} label="Threads" empty={empty} class="crowds">
    view cell(line, field) {
      match field {
        "answer" => <div class="noted">
          <a class="row-link quantity" href={thread_address(line.problem_id, line.number)}>
            {line.answer}
          </a>
          if not line.note.is_empty() { <span class="note">{line.note}</span> }
        </div>
        "filter_label" => <div>
          {line.title}<small class="muted assignment">{line.assignment}</small>
        </div>
        "students" => <Bar line={line} largest={@largest}/>
        "replies" => <ReplyCount line={line}/>
        "status" => <StatusCell line={line}/>
        else => "{@table.cell_text(line, field)}"
      }
    }
  </data_table.DataTable>
}

view Bar(line: Line, largest: Int) {
  <span class="crowd">
    <span class="crowd-track" aria-hidden="true">
      <span
        class="crowd-bar {line.status.name}"
        style.width="{100 * line.students / largest}%"
      ></span>
    </span>
    <b>"{line.students}"</b>
  </span>
}

view ReplyCount(line: Line) {
  <span>
    if line.unread > 0 { <small class="unread">"{line.unread} new"</small> }
    <span class="reply-count">"{line.replies}"</span>
  </span>
}

view StatusCell(line: Line) {
  match line.status {
    :unexplained => <span class="badge primary">"Not explained yet"</span>
    :explained => <span class="slip"><Icon name={icons.pin}/>{line.slip}</span>
    :right => <Verdict is_correct={true}/>
  }
}
