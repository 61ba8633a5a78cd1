// Words and tables for the members.
import json
import unicode { Align }
import ./assignment { Assignment }
import ./comparison { Comparison }
import ./outcome { Outcome }
import ./setup { Percent, Reais, Setup, Speed }
import ./shift
import ./trial { Days, Trial }

const legend = """
  Low: finished bales over their contamination limit, sold at the lower price.
  Income: finished bales, plus what the started ones are worth.
  Missed: saleable material in the rejects.
  Gap: the busiest sorter's load less the least busy one's. 100% is a whole
  shift at one's chosen pace.
  Average: income per day checked. The recommendation goes by it.
  Pace: days over it, of those checked. The other figures are the first day's.

  """

const rhythm_legend = """
  Let pass: items that they left, to keep their rhythm.
  Lost: those of them that ended in the rejects.

  """

const no_advice = """
  No plan is recommended: in each one, somebody exceeds their chosen pace.
  Try a lower feed_kg_per_hour, a slower belt, or stations that face each other,
  so that two sorters can share a material.
  Or ask who would keep a steady rhythm, and set their accepts_rhythm to true.
  The search may have missed a plan. More --tries look further.

  """

// Sets the plans side by side, and describes the one that's recommended.
pub fn overview(setup: Setup, comparison: Comparison) -> Text {
  plans = "{plan_table(comparison)}\n{legend}\n{why_not_kept(setup, comparison)}"
  row = comparison.rows[comparison.recommended else return plans + no_advice]
  "{plans}Recommended: {title(row.name, row.trial.outcome.plan.speed)}\n"
    + "{reason(setup, comparison)}\n"
    + details(setup, row.trial.outcome)
    + "\n{pace_promise(row.trial)}\n"
    + roster_json(setup, row.trial.outcome.plan.assignment)
}

fn why_not_kept(setup: Setup, comparison: Comparison) -> Text {
  margin = percent_text(setup.income_for_habit_percent)
  (roster_index, why) = match comparison.keep_verdict {
    some(:over_pace(roster_index)) => (roster_index, "someone exceeds their pace at every speed")
    some(:too_costly(roster_index)) =>
      (roster_index, "within the pace, it gives up more than {margin}")
    some(:recommended_anyway) | some(:kept(_, _)) | none => return ""
  }

  "\"{setup.assignments[roster_index].name}\" isn't kept: {why}.\n\n"
}

fn reason(setup: Setup, comparison: Comparison) -> Text {
  if comparison.keep_verdict is some(:kept(_, displaced)) {
    other = comparison.rows[displaced]
    margin = percent_text(setup.income_for_habit_percent)
    return "You asked to keep this assignment. It gives up at most {margin} of the average income of\n"
      + "{title(other.name, other.trial.outcome.plan.speed)}, which would be recommended otherwise.\n"
  }

  "Of the plans above that keep everyone's pace, it shares the work most evenly\n"
    + "while giving up at most {percent_text(setup.income_for_evenness_percent)} of the best average income.\n"
}

fn pace_promise(advised: Trial) -> Text {
  if advised.outcome.plan.assignment.is_steady() {
    return "Everyone has a rhythm, so nobody exceeds their pace on any day.\n"
  }

  "Everyone kept their pace on each day checked ({seeds_text(advised.days)}).\n"
    + "Another day may still exceed it. To try this plan on more, put it among\n"
    + "the file's assignments, and use show with other seeds.\n"
}

fn roster_json(setup: Setup, advised: Assignment) -> Text {
  lines = advised.roster_lines(setup).map(line => "  {json.encode(line)}")
  name = json.encode(assignment.unused_name(setup))
  [`{"name":` + name + `,"posts":[`, lines.join(",\n"), "]}\n"].join("\n")
}

fn plan_table(comparison: Comparison) -> Text {
  var rows = List<List<Text>>()
  for index, row in comparison.rows {
    outcome = row.trial.outcome
    rows.push([
      "{if comparison.recommended == index { "*" } else { " " }} {row.name}",
      speed_text(outcome.plan.speed),
      "{outcome.takings.bales}",
      "{outcome.takings.over_limit}",
      "{outcome.takings.finished}",
      "{outcome.income()}",
      "{outcome.missed}",
      "{outcome.load_gap}%",
      "{row.trial.average_income()}",
      pace_text(row.trial),
    ])
  }

  tabulate(
    ["  Assignment"],
    ["m/min", "Bales", "Low", "Bales R$", "Income R$", "Missed R$", "Gap", "Average R$", "Pace"],
    rows,
  )
}

// Describes one plan in full: its work, its bales, and where every item ended.
pub fn details(setup: Setup, outcome: Outcome) -> Text {
  takings = outcome.takings
  totals =
    "Income: {money(outcome.income())}, of which {money(takings.finished)} is in finished bales.\n"
      + "Each sorter's equal share: {money(outcome.income().div(setup.sorters.size, :down))}.\n"
      + "Missed in the rejects: {money(outcome.missed)}.\n"
  var parts: List<Text> = [work_table(setup, outcome)]
  if rhythm_table(setup, outcome) is some(rhythms) { parts.push(rhythms + rhythm_legend) }
  parts.push(bale_table(setup, outcome) + buyer_warnings(setup, outcome))
  parts.extend([item_table(setup, outcome), totals])
  parts.join("\n")
}

pub fn title(name: Str, speed: Speed) -> Text { "\"{name}\" at {speed_text(speed)} m/min" }

fn work_table(setup: Setup, outcome: Outcome) -> Text {
  var rows = List<List<Text>>()
  posts = outcome.plan.assignment.posts
  for sorter in outcome.plan.assignment.sorters_by_station() {
    work = outcome.workloads[sorter]
    rows.push([
      "{posts[sorter].station + 1}",
      setup.sorters[sorter].name,
      posts[sorter].materials.map(material => setup.materials[material].name).join(", "),
      "{work.picks}",
      "{work.load_percent(setup.shift_minutes)}%",
      "{if work.excess() > 0 { "OVER " } else { "" }}{work.peak} of {work.pace}",
    ])
  }

  tabulate(["Station", "Sorter", "Materials"], ["Picks", "Load", "Busiest minute"], rows)
}

// Returns none if nobody has a rhythm.
fn rhythm_table(setup: Setup, outcome: Outcome) -> Text? {
  var rows = List<List<Text>>()
  posts = outcome.plan.assignment.posts
  for sorter in outcome.plan.assignment.sorters_by_station() {
    rhythm = posts[sorter].rhythm else continue
    rows.push([
      setup.sorters[sorter].name,
      "{rhythm}",
      "{shift.seconds_apart(setup, rhythm)}",
      "{outcome.passes[sorter].let_pass}",
      "{outcome.passes[sorter].lost}",
    ])
  }

  if rows.is_empty() { return none }
  tabulate(["Sorter"], ["Rhythm", "Seconds apart", "Let pass", "Lost"], rows)
}

fn bale_table(setup: Setup, outcome: Outcome) -> Text {
  var rows = List<List<Text>>()
  for index, material in setup.materials {
    stock = outcome.stocks[index] else continue
    rows.push([
      material.name,
      "{stock.finished.size}",
      "{stock.over_limit_count()}",
      "{stock.finished_value()}",
      "{stock.started.grams / 1000} of {stock.terms.kg}",
      "{stock.started_value()}",
      if stock.started.is_over_limit(stock.terms) { "lower" } else { "full" },
    ])
  }

  tabulate(
    ["Material"],
    ["Bales", "Over limit", "Bales R$", "Started kg", "Started R$", "Started price"],
    rows,
  )
}

fn buyer_warnings(setup: Setup, outcome: Outcome) -> Text {
  var warnings = ""
  for index, material in setup.materials {
    stock = outcome.stocks[index] else continue
    percent = stock.refusable_percent() else continue
    warnings += "{percent}% of the weight in the {material.name} bins is something else. "
      + "A buyer may refuse it.\n"
  }

  warnings
}

fn item_table(setup: Setup, outcome: Outcome) -> Text {
  var rows = List<List<Text>>()
  for index, flow in outcome.flows {
    rows.push([
      setup.materials[index].name,
      "{flow.fed()}",
      "{flow.right_bin}",
      "{flow.wrong_bin}",
      "{flow.rejected_in_view}",
      "{flow.rejected_covered}",
      "{flow.on_belt}",
    ])
  }

  tabulate(
    ["Items"],
    ["Fed", "Right bin", "Wrong bin", "Rejects: in view", "covered", "On belt"],
    rows,
  )
}

// The columns of words come first, and those of numbers are aligned to the right.
fn tabulate(words: List<Text>, numbers: List<Text>, rows: [List<Text>]) -> Text {
  var lines: List<List<Text>> = [words + numbers]
  lines.extend(rows)
  unicode.format_table(
    lines,
    List.filled(words.size, Align.left) + List.filled(numbers.size, Align.right),
  )
}

fn pace_text(plan: Trial) -> Text {
  if plan.is_known_to_keep_pace() { "ok" } else { "OVER {plan.days_over()}/{plan.days.count}" }
}

fn seeds_text(days: Days) -> Text {
  if days.count == 1 { return "seed {days.seed}" }
  "seeds {days.seed} to {days.seed + (days.count - 1)}"
}

fn money(amount: Reais) -> Text { "R$ {amount}" }

fn percent_text(share: Percent) -> Text { "{share.text().without_trailing_zeros()}%" }

fn speed_text(speed: Speed) -> Text { speed.text().without_trailing_zeros() }
