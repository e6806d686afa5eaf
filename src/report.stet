// Writes a study as text for a terminal.
import time { Date }
import unicode { Align, format_table }
import ./costs { Cost }
import ./geometry { in_units }
import ./requirement { Shortfall }
import ./site { Length, Lot, SampleCount, Site, Stories, Window }
import ./study { Study }
import ./sun { Sample }
import ./sunshine { Sunshine }

// What a table of costs is about.
table Subject | heading: Str {
  window      | "Window"
  rule        | "Rule"
}

pub fn report(site: Site, study: Study) -> Text {
  var sections: List<Text> = [
    area_section(site, study.design.stories),
    heights_section(site, study.design.stories),
    sunshine_section(site, study.design.sunshine),
  ]

  has_rules = not site.rules.is_empty()
  if has_rules { sections.push(rules_section(site, study.design.sunshine)) }
  if not study.warnings.is_empty() { sections.push(warnings_section(site, study.warnings)) }
  sections.push(costs_section(site, :window, study.window_costs))
  if has_rules { sections.push(costs_section(site, :rule, study.rule_costs)) }
  sections.join("\n")
}

fn area_section(site: Site, stories: [Stories]) -> Text {
  found = area(site, stories.sum())
  limit = area(site, site.lot.max_stories.sum())
  "Largest floor area found: {found}, of the {limit} that the height limits allow\n"
}

fn heights_section(site: Site, stories: [Stories]) -> Text {
  lot = site.lot
  rows = height_rows(lot, stories)
  width = rows.flat_map(row => row.map(label => label.size)).max() else panic("a lot has a cell")
  var text = "Allowed heights, in stories of {length(site, lot.story_height)}"
  text += " on cells of {length(site, lot.cell_size)}\n"
  for row in rows {
    text += row.map(label => label.pad_start(width)).join("  ") + "\n"
  }

  text
}

fn height_rows(lot: Lot, stories: [Stories]) -> List<List<Text>> {
  // These are the rows and columns that `cells_lie_as_printed` places on the plan.
  claim result.size == lot.rows()
  claim every row, labels in result {
    labels.size == lot.columns and every column, label in labels {
      cell = row * lot.columns + column
      if lot.max_stories[cell] == 0 { label == "." } else { label.to_int() == stories[cell] }
    }
  }

  List.filled_by(lot.rows(), row => List.filled_by(lot.columns, column => {
    cell = row * lot.columns + column
    if lot.max_stories[cell] == 0 { "." } else { "{stories[cell]}" }
  }))
}

fn sunshine_section(site: Site, sunshine: [Sunshine]) -> Text {
  dates = if site.dates.size > 1 { site.dates } else { [] }
  headings: List<Text> = ["Window", "Required", "Before", "After"]
  var rows: List<List<Text>> = [headings + dates.map(date => "{date}")]
  for index, window in site.windows {
    Sunshine { before, after } = sunshine[index]
    required: Text = if window.required is some(count) { "{count}" } else { "-" }
    var row: List<Text> = [window.name, required, "{before.size}", "{after.size}"]
    for date in dates {
      row.push("{count_on(date, after)} of {count_on(date, before)}")
    }

    if remark(site, window, sunshine[index]) is some(text) { row.push(text) }
    rows.push(row)
  }

  alignments = [Align.left] + List.filled(rows[0].size - 1, Align.right)
  "Sunshine, in samples of {site.sample_minutes.with_noun("minute", "minutes")}\n"
    + format_table(rows, alignments)
}

fn remark(site: Site, window: Window, sunshine: Sunshine) -> Str? {
  Sunshine { before, after } = sunshine
  if remark_on_sun_before(window.required, before.size) is some(text) { return text }
  if site.dates.any(date => count_on(date, before) > 0 and count_on(date, after) == 0) {
    return "loses a whole day's sun"
  }

  none
}

fn remark_on_sun_before(required: SampleCount?, before: Size) -> Str? {
  if before == 0 { return "has no sun now" }
  if required is some(count) and before < count { return "already below, loses none" }
  none
}

fn count_on(date: Date, samples: [Sample]) -> Int { samples.count(sample => sample.date == date) }

fn rules_section(site: Site, sunshine: [Sunshine]) -> Text {
  var rows: List<List<Text>> = [["Rule", "Window", "Required", "Before", "After"]]
  for rule in site.rules {
    for index, window in site.windows {
      if not rule.covers(window) { continue }
      before = rule.count_in(sunshine[index].before)
      after = rule.count_in(sunshine[index].after)
      var row: List<Text> = [rule.name, window.name, "{rule.required}", "{before}", "{after}"]
      if remark_on_sun_before(rule.required, before) is some(text) { row.push(text) }
      rows.push(row)
    }
  }

  "Sunshine under each rule\n" + format_table(rows, [:left, :left, :right, :right, :right])
}

fn warnings_section(site: Site, warnings: [Shortfall]) -> Text {
  var rows: List<List<Text>> = [["Window", "Rule", "Minutes due", "Minutes left"]]
  for warning in warnings {
    Shortfall { requirement, due, left } = warning
    rule: Text = if requirement.rule is some(position) { site.rules[position].name } else { "-" }
    rows.push([site.windows[requirement.window].name, rule, "{due}", "{left}"])
  }

  "Warning: traced minute by minute, these windows keep less than three quarters of their due\n"
    + format_table(rows, [:left, :left, :right, :right])
    + "Shorten the samples and raise the counts to match, or use larger cells.\n"
}

fn costs_section(site: Site, subject: Subject, costs: [Cost]) -> Text {
  names = match subject {
    :window => site.windows.map(window => window.name)
    :rule => site.rules.map(rule => rule.name)
  }

  var ranked = List.filled_by(costs.size, index => (names[index], costs[index]))
  ranked.retain(((_, cost)) => cost.loss_if_alone > 0)
  if ranked.is_empty() { return "No {subject.name} costs any floor area.\n" }

  ranked.sort_by(((_, cost)) => (-cost.gain_if_waived, -cost.loss_if_alone))
  var rows: List<List<Text>> = [
    [subject.heading, "Gained if it's waived", "Lost if it's the only one"],
  ]
  for (name, cost) in ranked {
    rows.push([name, area(site, cost.gain_if_waived), area(site, cost.loss_if_alone)])
  }

  "{subject.heading}s that cost the most floor area, as estimated by searching again\n"
    + format_table(rows, [:left, :right, :right])
}

// The floor area of this many stories of one cell each.
fn area(site: Site, stories: Int) -> Text {
  side = in_units(site.lot.cell_size)
  number = (F64(stories) * side * side).to_fixed(2).without_trailing_zeros().with_commas()
  "{number} {site.unit.name}²"
}

fn length(site: Site, steps: Length) -> Text { "{in_units(steps)} {site.unit.name}" }
