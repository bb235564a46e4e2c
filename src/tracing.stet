// Follows liquid from well to well, to say what each one holds in the end.
import ./geometry { Spot }

pub data Transfer { from: Spot, to: Spot }

// A sample is known by the well that it started in. Controls are samples here too.
pub type Content =
  | empty
  | reagent  // liquid with no sample in it
  | single(Spot)
  | mixture(Spot, Spot)  // two of its samples, and there may be more

// Whether liquid that started in `origin` is in `spot` after these transfers. A transfer adds to
// its target, and is never assumed to drain its source.
pub spec fn reaches(transfers: [Transfer], origin: Spot, spot: Spot) -> Bool {
  last = transfers.last() else return origin == spot
  earlier = transfers[..transfers.size - 1]
  reaches(earlier, origin, spot) or (last.to == spot and reaches(earlier, origin, last.from))
}

// Whether `content` is the truth about which samples are in `spot`.
pub spec fn describes(
  content: Content,
  samples: Set<Spot>,
  transfers: [Transfer],
  spot: Spot,
) -> Bool {
  match content {
    :empty | :reagent => every sample in samples { not reaches(transfers, sample, spot) }
    :single(only) => samples.has(only)
      and every sample in samples { reaches(transfers, sample, spot) == (sample == only) }
    :mixture(a, b) => a != b
      and samples.has(a)
      and samples.has(b)
      and reaches(transfers, a, spot)
      and reaches(transfers, b, spot)
  }
}

pub spec fn is_bad(bad_origins: Map<Spot, Int>, transfers: [Transfer], spot: Spot) -> Bool {
  any origin: Spot { bad_origins.has(origin) and reaches(transfers, origin, spot) }
}

// All the plates of an experiment, after the transfers so far.
pub type Bench {
  pub readonly samples: Set<Spot>,
  pub readonly transfers: List<Transfer> = [],
  contents: Map<Spot, Content>,
  // The wells that were bad from the start, and those that are now. Each has the index of the first
  // exclusion that makes it so.
  pub readonly bad_origins: Map<Spot, Int>,
  bad_wells: Map<Spot, Int>,
}
  claim every spot: Spot {
    describes(@contents.get(spot) else :empty, @samples, @transfers, spot)
  }
  claim every spot: Spot {
    @bad_wells.has(spot) == is_bad(@bad_origins, @transfers, spot)
  }

pub fn Bench.new(samples: Set<Spot>, reagents: Set<Spot>, bad_origins: Map<Spot, Int>) -> Bench {
  claim result.samples == samples and result.transfers.is_empty()
  claim identical(result.bad_origins, bad_origins)

  var contents = Map<Spot, Content>()
  for spot in reagents { contents[spot] = :reagent }
  for spot in samples { contents[spot] = :single(spot) }
  Bench { samples, contents, bad_origins, bad_wells: bad_origins }
}

pub fn Bench.content(self, spot: Spot) -> Content {
  claim describes(result, @samples, @transfers, spot)

  @contents.get(spot) else :empty
}

// Returns the index of the first exclusion that makes this well bad.
pub fn Bench.first_exclusion(self, spot: Spot) -> Int? {
  claim (result is not none) == is_bad(@bad_origins, @transfers, spot)

  @bad_wells.get(spot)
}

pub fn Bench.pour(edit self, transfer: Transfer) {
  claim @transfers == old @transfers + [transfer] and @samples == old @samples
  claim identical(@bad_origins, old @bad_origins)

  @contents[transfer.to] = combine(@content(transfer.to), @content(transfer.from))
  if @bad_wells.get(transfer.from) is some(added) {
    edit first = @bad_wells.get_or_insert(transfer.to, added)
    first = min(first, added)
  }

  @transfers.push(transfer)
}

fn combine(held: Content, added: Content) -> Content {
  match (held, added) {
    (_, :empty) | (:mixture(_, _), _) | (:single(_), :reagent) => held
    (:single(a), :single(b)) if a != b => :mixture(a, b)
    else => added
  }
}

// Where a well's liquid came from: the starting wells of its samples, and the positions in
// `transfers` of those that carried them, earliest first. `upstream` has the well itself and all
// that fed it, whatever they held.
pub data Trail { samples: List<Spot>, steps: List<Int>, upstream: Set<Spot> }

pub fn Bench.trail(self, spot: Spot) -> Trail {
  var upstream = Set.of([spot]), feeding = List<Int>()
  for at, transfer in reverse @transfers {
    if upstream.has(transfer.to) {
      upstream.add(transfer.from)
      feeding.push(at)
    }
  }

  // Leave out the transfers that carried only reagent.
  samples = upstream.keys().filter(origin => @samples.has(origin)).sorted()
  var carriers = Set.of(samples), steps = List<Int>()
  for at in feeding.reversed() {
    if carriers.has(@transfers[at].from) {
      carriers.add(@transfers[at].to)
      steps.push(at)
    }
  }

  Trail { samples, steps, upstream }
}
