import ./sample_sites { random_sites }

test "the heights are always the lowest caps of the open corridors" (seed: Int, picks: List<u8>) {
  problem = Problem(each(random_sites(seed)))
  if problem.corridors.is_empty() { return }

  var selection = Selection(problem)
  for pick in picks {
    picked = Int(pick) % problem.corridors.size
    if selection.is_open[picked] {
      selection.close(picked)
    } else {
      total = selection.total
      loss = selection.loss_below(picked, Int.max_value())
      selection.open(picked)
      expect loss == total - selection.total
    }

    var expected = copy problem.max_stories
    for index, corridor in problem.corridors {
      if not selection.is_open[index] { continue }
      for cap in corridor.caps { expected[cap.cell] = min(expected[cap.cell], cap.stories) }
    }

    expect selection.stories == expected and selection.total == expected.sum()
  }
}
