import ./values { Units }

// Takes `wanted` units from several sources, emptying each before it starts on the next. Returns
// how many came from each.
pub fn in_order(wanted: Units, sources: [Units]) -> List<Units> {
  claim result.size == sources.size
  claim every at in 0..sources.size { result[at] <= sources[at] }
  claim result.sum() == min(wanted, sources.sum())
  claim every later in 0..sources.size {
    every at in 0..later {
      if result[later] > 0 { result[at] == sources[at] }
    }
  }

  claim if wanted >= sources.sum() { result == sources }

  var taken = List<Units>(), left: Units = wanted
  for done, available in sources {
    invariant taken.size == done and taken.sum() + left == wanted

    units = min(left, available)
    taken.push(units)
    left -= units
  }

  taken
}

expect in_order(5, [2, 0, 4, 1]) == [2, 0, 3, 0]
expect in_order(9, [2, 4]) == [2, 4]
expect in_order(9, []) == []
