// A row of excluded.csv, and the results that it applies to.
import ./plate { Spot }
import ./region { Region }

// Bad liquid is in a plate's own wells, and spreads. A bad reading is at the reader's positions.
pub type Kind = liquid | reading

pub data Exclusion { plate: Text, wells: Region, kind: Kind, reason: Text, line: Int }

fn Exclusion.spots(self) -> List<Spot> { @wells.wells().map(well => Spot { plate: @plate, well }) }

// Whether this excludes the result at the reader's `position`, whose liquid came from `upstream`.
pub fn Exclusion.applies_to(self, position: Spot, upstream: Set<Spot>) -> Bool {
  match @kind {
    :liquid => @spots().any(spot => upstream.has(spot))
    :reading => @spots().has(position)
  }
}
