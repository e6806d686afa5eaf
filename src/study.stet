// Everything that's worked out for a site.
import ./costs { Cost, with_costs }
import ./problem { Problem }
import ./search { Effort }
import ./site { Site, is_within_limits }
import ./sunshine { Verified, is_measured, is_protected, verify }

pub data Study { design: Verified, costs: List<Cost> }

pub fn Study.new(site: Site, effort: Effort) -> Study {
  // The search isn't proved. These hold because its answer is verified on every run.
  claim is_within_limits(site.lot, result.design.stories)
  claim every window in site.windows {
    is_protected(site, window, site.lot.blocks(result.design.stories))
  }

  // The report gets the sunshine of this site under these very heights.
  claim is_measured(site, result.design.stories, result.design.sunshine)

  // Nobody reads there that they're left with less than they're owed, or that they gained sun.
  claim every index, sunshine in result.design.sunshine {
    min(site.windows[index].required, sunshine.before.size)
      <= sunshine.after.size
      <= sunshine.before.size
  }

  problem = Problem(site)
  found = with_costs(problem, search.largest_design(problem, effort), effort)
  design =
    verify(site, found.stories) else panic("the search returned a design that breaks the rules")
  Study { design, costs: found.costs }
}
