// Changes one thing in the text of a site file, for tests.

// It panics unless there's exactly one match, so that a change can't miss or go astray unnoticed.
pub fn edited(source: Str, before: Str, after: Str) -> Text {
  require source.count(before) == 1

  source.replace(before, after)
}

pub fn with_min_stories(source: Str, grid: Str) -> Text {
  edited(source, `"max_stories"`, "\"min_stories\": {grid}, \"max_stories\"")
}

pub fn with_rules(source: Str, rules: Str) -> Text {
  edited(source, `"lot":`, "\"rules\": [{rules}], \"lot\":")
}
