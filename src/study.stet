// Everything that's worked out for a site.
part proofs/study

import ./costs { Cost, with_costs }
import ./exposure { only_sunny_rays_are_traced }
import ./geometry { Block, passes_through }
import ./minutes { are_warnings_for, find_warnings }
import ./problem { Problem }
import ./requirement { Shortfall, list_groups, list_requirements }
import ./search { Effort }
import ./site {
  Lot, Rule, Site, Stories, Window, fits_lot, is_counted, is_covered, is_within_limits,
}
import ./sun { Sample }
import ./sunshine {
  Verified, is_feasible, is_measured, is_protected, is_sunny, keeps_rule, sun_before, verify,
}
import ./top_up { is_full, is_stuck }

pub data Study {
  design: Verified,
  warnings: List<Shortfall>,
  window_costs: List<Cost>,
  rule_costs: List<Cost>,
}

// Whether one more story on this cell would leave some window with less sun than it's owed.
pub spec fn would_darken(site: Site, stories: [Stories], cell: Int) -> Bool {
  opaque

  require is_within_limits(site.lot, stories), 0 <= cell < stories.size
  require stories[cell] < site.lot.max_stories[cell]

  taller = site.lot.blocks(stories.with_item_at(cell, stories[cell] + 1))
  any window in site.windows { not is_protected(site, window, taller) }
}

// Whether one more story on this cell would stop a ray that gets past every building, old and new.
pub spec fn would_stop_real_sun(site: Site, stories: [Stories], cell: Int) -> Bool {
  opaque

  require is_within_limits(site.lot, stories), 0 <= cell < stories.size

  any window in site.windows {
    any sample in site.samples {
      is_sunny(window, sample, site.buildings)
        and is_sunny(window, sample, site.lot.blocks(stories))
        and passes_through(
          window.ray(sample),
          site.lot.footprint(cell),
          (stories[cell] + 1) * site.lot.story_height,
        )
    }
  }
}

pub fn Study.new(site: Site, effort: Effort) -> Study {
  // The search isn't proved. The first two claims hold because its answer is verified on every run.
  claim fits_lot(site.lot, result.design.stories)
  claim every window in site.windows {
    is_protected(site, window, site.lot.blocks(result.design.stories))
  }

  // The report gets the sunshine of this site under these very heights.
  claim is_measured(site, result.design.stories, result.design.sunshine)

  // Nobody reads there that they're left with less than they're owed, or that they gained sun.
  claim every index, sunshine in result.design.sunshine {
    min(site.windows[index].required else 0, sunshine.before.size)
      <= sunshine.after.size
      <= sunshine.before.size
  }

  // Nor do they read it under any rule that covers them.
  claim every index, sunshine in result.design.sunshine {
    every rule in site.rules {
      before = sunshine.before.count(sample => is_counted(rule, sample))
      after = sunshine.after.count(sample => is_counted(rule, sample))
      if is_covered(rule, site.windows[index]) { min(rule.required, before) <= after <= before }
    }
  }

  // Nobody is left under three quarters of their minutes without a warning.
  claim are_warnings_for(site, site.lot.blocks(result.design.stories), result.warnings)

  // No floor is given up for nothing, or for a ray that an existing building blocks.
  claim every cell, count in result.design.stories {
    if count < site.lot.max_stories[cell] {
      would_darken(site, result.design.stories, cell)
        and would_stop_real_sun(site, result.design.stories, cell)
    }
  }

  // Both the design and the costs get the effort that was asked for.
  claim before search.fresh_design(_, given) { given == effort }
  claim before with_costs(_, _, _, given) { given == effort }

  problem = Problem(site)
  windows = site.windows.size
  groups = list_groups(windows, site.rules.size)
  found = with_costs(problem, groups, search.fresh_design(problem, effort), effort)
  design =
    verify(site, found.stories) else panic("the search returned a design that breaks the rules")
  proof no_floor_is_wasted(site, problem, found.stories)
  Study {
    design,
    warnings: find_warnings(site, design.stories),
    window_costs: found.costs[..windows],
    rule_costs: found.costs[windows..],
  }
}

// A ray that an existing building blocks never restricts the new one. Such rays can be added,
// removed or pointed anywhere else, and the heights and the costs stay the same.
pub proof fn blocked_rays_change_nothing(site: Site, other: Site, effort: Effort) {
  require site.lot == other.lot, site.windows == other.windows, site.rules == other.rules
  require every window in site.windows { sun_before(site, window) == sun_before(other, window) }
  claim if Study(site, effort) returns study and Study(other, effort) returns again {
    study.design.stories == again.design.stories
      and study.window_costs == again.window_costs
      and study.rule_costs == again.rule_costs
  }

  only_sunny_rays_are_traced(site, other, list_requirements(site.windows, site.rules))
}

// No site that has an acceptable design is refused for the shadow of its least heights.
pub proof fn any_design_means_feasible(site: Site, stories: [Stories]) {
  require fits_lot(site.lot, stories)
  require every window in site.windows { is_protected(site, window, site.lot.blocks(stories)) }
  claim is_feasible(site)

  lowest = site.lot.blocks(site.lot.min_stories)
  taller = site.lot.blocks(stories)
  prove every window in site.windows { is_protected(site, window, lowest) } by {
    lower_is_sunnier(site.lot, window, stories)
    if not is_protected(site, window, lowest) { loses_a_sample(site, window, taller, lowest) }
  }
}
