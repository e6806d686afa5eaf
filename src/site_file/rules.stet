// Reads the rules, which pick from the site's dates, hours and windows.
part of site_file

fn read_rule(entry: RuleEntry, sky: Sky, samples: [Sample], window_names: [Text]) -> Rule {
  claim if succeeds {
    result.name == entry.name and picks_from_site(result, sky.dates, window_names)
  }

  // It's only left with nothing to count if the sun doesn't rise on any of its dates.
  claim if succeeds {
    (any sample in samples { is_counted(result, sample) })
      or not Sky { ..sky, dates: result.dates else sky.dates }.has_daylight()
  }

  RuleEntry { name, required_samples, dates, hours, windows } = entry
  subject = "the rule \"{name}\""
  if dates is some(listed) { check_list(subject, "dates", listed, sky.dates) }
  if windows is some(listed) { check_list(subject, "windows", listed, window_names) }
  if hours is some(own) and sky.hours is some(all) and (own.from < all.from or all.to < own.to) {
    fail InvalidSite { reason: "{subject} has hours that reach outside the site's" }
  }

  rule = Rule { name, required: required_samples, dates, hours, windows }
  if rule.count_in(samples) == 0 and Sky { ..sky, dates: dates else sky.dates }.has_daylight() {
    advice = "A sample is taken in the middle of its period"
    fail InvalidSite { reason: "{subject} counts no sample with the sun up. {advice}" }
  }

  rule
}

fn check_list<T: Key + Copy + Shown>(subject: Str, field: Str, listed: [T], known: [T]) {
  claim succeeds == picks_from(listed, known)

  if listed.is_empty() {
    fail InvalidSite { reason: "{subject} lists no {field}. Leave \"{field}\" out to mean all" }
  }

  if first_repeat(listed) is some(item) {
    fail InvalidSite { reason: "{subject} lists \"{item}\" twice" }
  }

  if listed.first_where(item => not known.has(item)) is some(item) {
    fail InvalidSite { reason: "{subject} lists \"{item}\", which isn't one of the site's {field}" }
  }
}
