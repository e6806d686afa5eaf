// Places the buildings and the windows around the lot.
part of site_file

// The lot and the buildings around it, with what a refusal has to say about them.
data Plan {
  lot: Lot,
  buildings: List<Block>,
  building_names: List<Text>,
  cell_size_note: Text?,
  story_height_note: Text?,
}

fn read_plan(lot: LotEntry, buildings: [BuildingEntry]) -> Plan {
  claim if succeeds {
    every building in result.buildings { leaves_room(building, result.lot) }
  }

  plan = Plan {
    lot: read_lot(lot),
    buildings: buildings.map(building => building.block()),
    building_names: buildings.map(building => building.name),
    cell_size_note: rounding_note("cell_size", lot.cell_size),
    story_height_note: rounding_note("story_height", lot.story_height),
  }

  for index, building in plan.buildings {
    plan.check_leaves_room(building, plan.building_names[index])
  }

  plan
}

// If a building that's to be torn down counted as existing, its shadow would excuse the new one's.
fn Plan.check_leaves_room(self, building: Block, name: Str) {
  claim succeeds == leaves_room(building, @lot)

  for cell, stories in @lot.max_stories {
    if stories > 0 and building.footprint.overlaps(@lot.footprint(cell)) {
      fail InvalidSite.saying([
        "the building \"{name}\" stands on {cell_name(cell, @lot.columns)}",
        "Give that cell 0 stories if the building stays, or leave the building out",
        @cell_size_note,
      ])
    }
  }
}

fn read_window(entry: WindowEntry, site_count: SampleCount?, plan: Plan, rules: [Rule]) -> Window {
  claim if succeeds {
    is_in_the_open(result.position, plan.buildings)
      and faces_out(result, plan.buildings)
      and has_a_count(result, rules)
      and result.name == entry.name
      and is_in_the_open(result.position, plan.lot.blocks(plan.lot.max_stories))
  }

  window = Window {
    name: entry.name,
    position: Point { x: steps(entry.x), y: steps(entry.y), z: steps(entry.z) },
    facing: entry.facing.map(Facing.new),
    required: entry.required_samples else site_count,
  }

  plan.check_outside_buildings(window)
  plan.check_outside_new_building(window)
  plan.check_faces_out(window)
  check_has_a_count(window, rules)
  window
}

// A window that's inside a building would have no sun to protect.
fn Plan.check_outside_buildings(self, window: Window) {
  around = enclosing(@buildings, window.position)
  if around.is_empty() { return }

  fail InvalidSite.saying([
    "the window \"{window.name}\" is inside {@names_of(around)}",
    if around.size == 1 { "Put it on the wall" } else { "Put it on an outside wall" },
  ])
}

// A window that's inside the lot is taken for a slip, which would leave the real one unprotected.
fn Plan.check_outside_new_building(self, window: Window) {
  cell = enclosing(@lot.blocks(@lot.max_stories), window.position).min() else return
  place = cell_name(cell, @lot.columns)
  fail InvalidSite.saying([
    "the window \"{window.name}\" would be inside the new building, on {place}",
    "Move the window, or give that cell 0 stories",
    @cell_size_note,
    @story_height_note,
  ])
}

// A window that faces into a building would have little or no sun to protect.
fn Plan.check_faces_out(self, window: Window) {
  facing = window.facing else return
  ahead = enclosing_ahead(@buildings, window.position, facing.heading)
  if ahead.is_empty() { return }

  fail InvalidSite.saying([
    "the window \"{window.name}\" faces into {@names_of(ahead)}",
    `"facing" is in degrees clockwise from the top of the plan`,
  ])
}

fn check_has_a_count(window: Window, rules: [Rule]) {
  if window.required is not none or rules.any(rule => rule.covers(window)) { return }

  count = `"required_samples", its own or the site's`
  or_rule = if rules.is_empty() { "" } else { ", or a rule that covers it" }
  fail InvalidSite { reason: "the window \"{window.name}\" needs {count}{or_rule}" }
}

fn Plan.names_of(self, buildings: [Size]) -> Text {
  buildings.map(index => "\"{@building_names[index]}\"").join(" and ")
}

// A sentence for a refusal, or none if the size needed no rounding. The error adds up over the
// cells or stories, so the lot may reach further than it does by the planner's figures.
fn rounding_note(field: Str, size: Extent) -> Text? {
  rounded = in_units(steps(size))
  if rounded == size { return none }
  "\"{field}\" was rounded to {rounded}, which may be the cause"
}

fn BuildingEntry.block(self) -> Block {
  Block { footprint: Footprint { x: span(@x), y: span(@y) }, height: steps(@height) }
}

fn span(interval: Interval) -> Span { Span { low: steps(interval.0), high: steps(interval.1) } }
