test "the arrows lead from every stop to every other" {
  for start in stops {
    var reached = Set<Stop>(), open: List<Stop> = [start]
    while open.pop() is some(stop) {
      if not reached.add(stop) { continue }
      ways = [vec2(-1, 0), vec2(1, 0), vec2(0, -1), vec2(0, 1)]
      open.append(ways.filter_map(way => stop_toward(place_of(stop), way)))
    }

    expect reached.size == stop_count
  }
}
