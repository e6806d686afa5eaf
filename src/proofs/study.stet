// Carries `is_full` from a site's Problem back to its windows and rays, and shows that a lower
// building takes no more sun.
part of study

proof fn no_floor_is_wasted(site: Site, problem: Problem, stories: [Stories]) {
  require fits_lot(site.lot, stories)
  require every window in site.windows { is_protected(site, window, site.lot.blocks(stories)) }
  require problem.stands_for(site), is_full(problem, stories)
  claim every cell, count in stories {
    if count < site.lot.max_stories[cell] {
      would_darken(site, stories, cell) and would_stop_real_sun(site, stories, cell)
    }
  } by {
    stuck_means_darker(site, problem, stories, cell)
    darker_means_real_sun(site, stories, cell)
  }
}

proof fn stuck_means_darker(site: Site, problem: Problem, stories: [Stories], cell: Size) {
  require fits_lot(site.lot, stories),
    cell < stories.size,
    stories[cell] < site.lot.max_stories[cell]
  require problem.stands_for(site), is_full(problem, stories)
  claim would_darken(site, stories, cell)
}

proof fn darker_means_real_sun(site: Site, stories: [Stories], cell: Size) {
  require is_within_limits(site.lot, stories),
    cell < stories.size,
    stories[cell] < site.lot.max_stories[cell]
  require every window in site.windows { is_protected(site, window, site.lot.blocks(stories)) }
  require would_darken(site, stories, cell)
  claim would_stop_real_sun(site, stories, cell)

  lower = site.lot.blocks(stories)
  taller = site.lot.blocks(stories.with_item_at(cell, stories[cell] + 1))
  if site.windows.first_where(window => not is_protected(site, window, taller)) is some(darker) {
    loses_a_sample(site, darker, lower, taller)
    lost = sun_before(site, darker).first_where(
      sample => is_sunny(darker, sample, lower) and not is_sunny(darker, sample, taller)
    )
    if lost is some(sample) {
      prove site.samples.has(sample) and is_sunny(darker, sample, site.buildings)
      prove every other, block in taller { other == cell or block == lower[other] }

      // Only this cell has changed, so it's the one that stops the ray.
      prove passes_through(darker.ray(sample), taller[cell].footprint, taller[cell].height)
    }
  }
}

proof fn loses_a_sample(site: Site, window: Window, lower: [Block], taller: [Block]) {
  require is_protected(site, window, lower), not is_protected(site, window, taller)

  spec sunny = sun_before(site, window)
  claim any sample in sunny {
    is_sunny(window, sample, lower) and not is_sunny(window, sample, taller)
  }

  filter_is(sunny, sample => is_sunny(window, sample, lower))
  prove every rule in site.rules {
    if keeps_rule(site, rule, window, lower) and not keeps_rule(site, rule, window, taller) {
      any sample in sunny {
        is_sunny(window, sample, lower) and not is_sunny(window, sample, taller)
      }
    }
  } by {
    no_loss_keeps_count(sunny, rule, window, lower, taller)
    fewer_counted(sunny, rule, window, taller)
  }
}

proof fn no_loss_keeps_count(
  sunny: [Sample],
  rule: Rule,
  window: Window,
  lower: [Block],
  taller: [Block],
) {
  spec more = sunny.filter(sample => is_sunny(window, sample, lower))
  spec fewer = sunny.filter(sample => is_sunny(window, sample, taller))
  claim if more.count(sample => is_counted(rule, sample))
      > fewer.count(sample => is_counted(rule, sample)) {
    any sample in sunny {
      is_sunny(window, sample, lower) and not is_sunny(window, sample, taller)
    }
  }
}

proof fn fewer_counted(sunny: [Sample], rule: Rule, window: Window, blocks: [Block]) {
  spec left = sunny.filter(sample => is_sunny(window, sample, blocks))
  claim left.count(sample => is_counted(rule, sample))
    <= sunny.count(sample => is_counted(rule, sample))
}

proof fn lower_is_sunnier(lot: Lot, window: Window, stories: [Stories]) {
  require fits_lot(lot, stories)
  claim every sample: Sample {
    if is_sunny(window, sample, lot.blocks(stories)) {
      is_sunny(window, sample, lot.blocks(lot.min_stories))
    }
  }
}
