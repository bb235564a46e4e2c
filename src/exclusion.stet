// A row of excluded.csv, and the results that it applies to.
import ./geometry { Spot }
import ./region { Region }

// Bad liquid is in a plate's own wells, and spreads. A bad reading is at the reader's positions.
pub type Kind = liquid | reading

pub data Exclusion { plate: Text, wells: Region, kind: Kind, reason: Text, line: Int }

pub spec fn Exclusion.lists(self, kind: Kind, spot: Spot) -> Bool {
  @kind == kind and @plate == spot.plate and @wells.has(spot.well)
}

fn Exclusion.spots(self) -> List<Spot> {
  claim every spot: Spot { result.has(spot) == @lists(@kind, spot) }

  @wells.wells().map(well => Spot { plate: @plate, well })
}

// Whether this excludes the result at the reader's `position`, whose liquid came from `upstream`.
pub fn Exclusion.applies_to(self, position: Spot, upstream: Set<Spot>) -> Bool {
  match @kind {
    :liquid => @spots().any(spot => upstream.has(spot))
    :reading => @spots().has(position)
  }
}

// Whether `found` has just the spots that the rows of this kind list.
pub spec fn is_index(found: Map<Spot, Int>, rows: [Exclusion], kind: Kind) -> Bool {
  every spot: Spot {
    found.has(spot) == any row in rows { row.lists(kind, spot) }
  }
}

// Maps each spot that a row of this kind lists to the index of the first that does.
pub fn first_rows(rows: [Exclusion], kind: Kind) -> Map<Spot, Int> {
  claim is_index(result, rows, kind)

  var found = Map<Spot, Int>()
  for at, row in rows {
    if row.kind != kind { continue }
    spots = row.spots()
    spec earlier = found
    for done, spot in spots {
      invariant every other: Spot {
        found.has(other) == (earlier.has(other) or spots[..done].has(other))
      }

      _ = found.get_or_insert(spot, at)
    }
  }

  found
}
