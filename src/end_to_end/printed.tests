// Reads the parts of a printed report by their headings, as a member would.

// One line of the table of plans.
pub data PlanRow { has_star: Bool, cells: Map<Text, Text> }

pub fn PlanRow.cell(self, heading: Str) -> Text {
  @cells.get(heading) else panic("there's no column {heading}")
}

pub fn plan_rows(report: Str) -> List<PlanRow> {
  lines = first_paragraph(report).lines()
  headings = split_cells(lines[0])
  lines[1..].map(line => {
    var row = PlanRow { has_star: line.starts_with("*"), cells: Map() }
    for column, cell in split_cells(line.trim_prefix("*")) { row.cells[headings[column]] = cell }
    row
  })
}

pub fn plan_row(report: Str, name: Str, speed: Str) -> PlanRow {
  plan_rows(report)
      .first_where(row => row.cell("Assignment") == name and row.cell("m/min") == speed)
    else panic("there's no row for {name} at {speed}")
}

// Returns the paragraph after the table's legend, which is the advice unless --keep has a reason
// to give first.
pub fn after_legend(report: Str) -> Text { first_paragraph(after(report, "the first day's.\n\n")) }

// Returns the name and the speed of the recommended plan.
pub fn recommended(report: Str) -> (Text, Text) {
  title = after(report, "\nRecommended: ")
  (between(title, `"`, `"`), between(title, `" at `, " m/min\n"))
}

// Returns the part of compare's report that show prints too.
pub fn details(report: Str) -> Text { "Station" + between(report, "\n\nStation", "\nEveryone ") }

// Returns the income in a plan's details.
pub fn income(report: Str) -> Text { between(report, "\nIncome: R$ ", ", of which") }

// Returns the assignment that's printed last, for pasting.
pub fn roster(report: Str) -> Text {
  report.split_text("\n\n").last() else panic("there's always a paragraph")
}

pub fn centavos(amount: Str) -> Int {
  amount.replace(".", "").to_int() else panic("it's an amount")
}

// Cells are at least two spaces apart, and may have single spaces in them.
fn split_cells(line: Str) -> List<Text> {
  line.split_text("  ").map(cell => "{cell.trim()}").filter(cell => not cell.is_empty())
}

fn first_paragraph(text: Str) -> Str { text.cut_text("\n\n").0 }

fn after(text: Str, start: Str) -> Text { text.cut_text(start).1 else panic("there's no {start}") }

fn between(text: Str, start: Str, end: Str) -> Text {
  rest = after(text, start)
  (inside, some(_)) = rest.cut_text(end) else panic("there's no {end}")
  inside
}
