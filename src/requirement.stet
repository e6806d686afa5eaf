// Lists the counts that a design has to keep, so that the search can treat them all alike.
import ./site { Rule, Window, is_covered }

// A window's part in a rule, or else its plain count. Both are positions in the site's lists. For a
// window with no plain count, the second kind asks for nothing.
pub data Requirement { window: Size, rule: Size? }

// A requirement that a design leaves short, with the sun that's due to it and the sun that's left.
// Both are in samples, or in minutes if it's a warning.
pub data Shortfall { requirement: Requirement, due: Size, left: Size }

pub spec fn Requirement.applies(self, windows: [Window], rules: [Rule]) -> Bool {
  @window < windows.size
    and if @rule is some(rule) {
      rule < rules.size and is_covered(rules[rule], windows[@window])
    }
}

pub spec fn are_all_of(requirements: [Requirement], windows: [Window], rules: [Rule]) -> Bool {
  (every listed in requirements { listed.applies(windows, rules) }) and every wanted: Requirement {
    not wanted.applies(windows, rules) or requirements.has(wanted)
  }
}

pub fn list_requirements(windows: [Window], rules: [Rule]) -> List<Requirement> {
  claim are_all_of(result, windows, rules)

  var requirements = List<Requirement>()
  for index, window in windows {
    requirements.push(Requirement { window: index, rule: none })
    for position, rule in rules {
      if rule.covers(window) {
        requirements.push(Requirement { window: index, rule: position })
      }
    }
  }

  requirements
}

// The requirements that have one cost: all of a window's, or all of a rule's.
pub type Group = window(Size) | rule(Size)

pub fn Group.has(self, requirement: Requirement) -> Bool {
  match self {
    :window(window) => requirement.window == window
    :rule(rule) => requirement.rule == rule
  }
}

// The windows come first, and then the rules.
pub fn list_groups(windows: Size, rules: Size) -> List<Group> {
  List.filled_by(windows, window => Group.window(window))
    + List.filled_by(rules, rule => Group.rule(rule))
}
