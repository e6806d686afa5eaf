// Works out what one requirement asks of a window's sun, whether it's a plain count or a rule's.
// The final check, in sunshine.stet, does that for itself, so that it would notice a mistake here.
import ./requirement { Requirement }
import ./site { SampleCount, Site, Window, is_counted }
import ./sun { Sample }
import ./sunshine { is_sunny, sunny_samples }

// A window, the sun that counts toward one of its requirements with only the existing buildings,
// and that requirement's count.
pub data Quota { window: Window, sunny: List<Sample>, required: SampleCount }

pub spec fn Quota.stands_for(
  self,
  site: Site,
  requirement: Requirement,
  moments: [Sample],
) -> Bool {
  require requirement.applies(site.windows, site.rules)

  if @window != site.windows[requirement.window] { return false }
  today = moments.filter(sample => is_sunny(@window, sample, site.buildings))
  position = requirement.rule else return @sunny == today and @required == (@window.required else 0)
  rule = site.rules[position]
  @sunny == today.filter(sample => is_counted(rule, sample)) and @required == rule.required
}

pub spec fn Quota.faces_its_sun(self) -> Bool {
  every sample in @sunny { is_sunny(@window, sample, []) }
}

// The moments are the site's samples or its minutes. The count is in samples either way.
pub fn Quota.new(site: Site, requirement: Requirement, moments: [Sample]) -> Quota {
  proved require requirement.applies(site.windows, site.rules)
  claim result.stands_for(site, requirement, moments)

  window = site.windows[requirement.window]
  sunny = sunny_samples(window, moments, site.buildings)
  position = requirement.rule else return Quota { window, sunny, required: window.required else 0 }
  rule = site.rules[position]
  Quota { window, sunny: sunny.filter(sample => rule.counts(sample)), required: rule.required }
}
