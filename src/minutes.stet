// Traces a design minute by minute, to find the windows that keep their samples but lose much of
// the sun between them.
import parallel
import ./geometry { Block }
import ./quota { Quota }
import ./requirement { Requirement, Shortfall, list_requirements }
import ./site { Site, Stories, is_counted, is_within_limits }
import ./sun { Sample }
import ./sunshine { is_sunny, sunny_samples }

// The minutes that count toward a requirement with only the existing buildings.
spec fn minutes_today(site: Site, requirement: Requirement) -> [Sample] {
  opaque

  require requirement.applies(site.windows, site.rules)

  window = site.windows[requirement.window]
  sunny = site.minutes.filter(minute => is_sunny(window, minute, site.buildings))
  rule = requirement.rule else return sunny
  sunny.filter(minute => is_counted(site.rules[rule], minute))
}

spec fn minutes_due(site: Site, requirement: Requirement) -> Int {
  opaque

  require requirement.applies(site.windows, site.rules)

  plain_count = site.windows[requirement.window].required else 0
  count = if requirement.rule is some(rule) { site.rules[rule].required } else { plain_count }
  min(count * site.sample_minutes, minutes_today(site, requirement).size)
}

spec fn minutes_left(site: Site, requirement: Requirement, new_building: [Block]) -> Int {
  opaque

  require requirement.applies(site.windows, site.rules)

  window = site.windows[requirement.window]
  minutes_today(site, requirement).filter(minute => is_sunny(window, minute, new_building)).size
}

spec fn is_short(site: Site, requirement: Requirement, new_building: [Block]) -> Bool {
  opaque
  requirement.applies(site.windows, site.rules)
    and 4 * minutes_left(site, requirement, new_building) < 3 * minutes_due(site, requirement)
}

spec fn is_true_warning(site: Site, warning: Shortfall, new_building: [Block]) -> Bool {
  opaque
  is_short(site, warning.requirement, new_building)
    and warning.due == minutes_due(site, warning.requirement)
    and warning.left == minutes_left(site, warning.requirement, new_building)
}

// Whether there's a warning for every count that's left under three quarters of its minutes and for
// no other, and each has the true figures.
pub spec fn are_warnings_for(site: Site, new_building: [Block], warnings: [Shortfall]) -> Bool {
  opaque
  (every warning in warnings { is_true_warning(site, warning, new_building) })
    and every requirement: Requirement {
      if is_short(site, requirement, new_building) {
        any warning in warnings { warning.requirement == requirement }
      }
    }
}

// The counts that are left with less than three quarters of their minutes. They go by window, with
// its plain count before its rules.
pub fn find_warnings(site: Site, stories: [Stories]) -> List<Shortfall> {
  proved require is_within_limits(site.lot, stories)
  claim are_warnings_for(site, site.lot.blocks(stories), result)

  new_building = site.lot.blocks(stories)
  requirements = list_requirements(site.windows, site.rules)
  found = parallel.map(requirements, requirement => warning_for(site, requirement, new_building))
  found.filter_map(warning => warning)
}

fn warning_for(site: Site, requirement: Requirement, new_building: [Block]) -> Shortfall? {
  proved require requirement.applies(site.windows, site.rules)
  claim (result is not none) == is_short(site, requirement, new_building)
  claim if result is some(warning) {
    warning.requirement == requirement and is_true_warning(site, warning, new_building)
  }

  Quota { window, sunny, required } = Quota(site, requirement, site.minutes)

  // A count may be too large to multiply.
  due = min(min(required, sunny.size) * site.sample_minutes, sunny.size)
  left = sunny_samples(window, sunny, new_building).size
  if 4 * left < 3 * due { Shortfall { requirement, due, left } } else { none }
}
