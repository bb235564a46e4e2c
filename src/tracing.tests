import ./geometry { Well }

// With only six wells, generated transfers often meet.
type Place = Int where 0 <= it < 6

fn spot(place: Int) -> Spot { Spot { plate: "p", well: Well { row: 0, column: place } } }

// Wells 0 to 2 start with samples, 3 has a reagent, and the others are empty.
fn bench_after(transfers: [(Int, Int)], bad: Map<Spot, Int> = Map()) -> Bench {
  var bench = Bench.new(Set.of([spot(0), spot(1), spot(2)]), Set.of([spot(3)]), bad)
  for (from, to) in transfers { bench.pour(Transfer { from: spot(from), to: spot(to) }) }
  bench
}

test "a reagent, or more of the same sample, doesn't make a mixture" {
  bench = bench_after([(3, 4), (0, 4), (0, 5), (5, 4), (3, 4)])
  expect bench.content(spot(4)) == :single(spot(0))
  expect bench.trail(spot(4))
    == Trail { samples: [spot(0)], steps: [1, 2, 3], upstream: Set.of([0, 3, 4, 5].map(spot)) }
}

test "only what was drawn after a well was mixed is a mixture" {
  bench = bench_after([(0, 4), (1, 0), (0, 5)])
  expect bench.content(spot(4)) == :single(spot(0))
  expect bench.content(spot(5)) == :mixture(spot(0), spot(1))
}

test "tracing agrees with carrying every well's whole list along" (
  transfers: List<(Place, Place)>,
) {
  var model: List<List<Int>> = [[0], [1], [2], [3], [], []]
  for (from, to) in transfers {
    for origin in copy model[from] { model[to].push_unique(origin) }
  }

  bench = bench_after(transfers.map(((from, to)) => (Int(from), Int(to))))
  for place, origins in model {
    samples = origins.filter(origin => origin != 3).sorted().map(spot)
    expect bench.trail(spot(place)).samples == samples
    match bench.content(spot(place)) {
      :empty => expect origins.is_empty()
      :reagent => expect origins == [3]
      :single(only) => expect samples == [only]
      :mixture(a, b) => expect a != b and samples.has(a) and samples.has(b)
    }
  }
}

test "a well's first exclusion is the first of those upstream" (
  transfers: List<(Place, Place)>,
  first: Place,
  second: Place,
) {
  bad = Map.of_pairs([(spot(second), 1), (spot(first), 0)])
  bench = bench_after(transfers.map(((from, to)) => (Int(from), Int(to))), bad)
  for place in 0..6 {
    upstream = bench.trail(spot(place)).upstream
    expect bench.first_exclusion(spot(place))
      == [first, second].find_where(origin => upstream.has(spot(origin)))
  }
}
