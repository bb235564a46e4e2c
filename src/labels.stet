// Says what each well is labeled, from the samples that reached it and from the exclusions.
import ./geometry { Spot, Well }
import ./names { Label }
import ./plate { Plate }
import ./records { Records, Sample }
import ./tracing

spec fn holds(records: Records, spot: Spot, sample: Spot) -> Bool {
  records.bench.samples.has(sample) and tracing.reaches(records.bench.transfers, sample, spot)
}

spec fn holds_only(records: Records, spot: Spot, only: Spot) -> Bool {
  holds(records, spot, only)
    and every sample in records.bench.samples { sample == only or not holds(records, spot, sample) }
}

// To a proof, this is none if the call doesn't return, so it has a value for any name.
fn spelling_of(variant: Str) -> names.Part? { names.file_safe(variant) }

spec fn stands_for(label: Label, sample: Sample?) -> Bool {
  match (label, sample) {
    (:variant(name), some(:variant(variant))) => spelling_of(variant) == name
    (:blank, some(:blank)) | (:bright, some(:bright)) => true
    else => false
  }
}

// Whether the label tells the truth about what went into the well.
pub spec fn fits(records: Records, spot: Spot, label: Label?) -> Bool {
  match label {
    none => every sample in records.bench.samples { not holds(records, spot, sample) }
    some(:mixture) => any a in records.bench.samples {
      any b in records.bench.samples {
        a != b and holds(records, spot, a) and holds(records, spot, b)
      }
    }
    some(single) => any only in records.bench.samples {
      holds_only(records, spot, only) and stands_for(single, records.samples.get(only))
    }
  }
}

// The same, for the well that the reader saw at this position.
pub spec fn fits_position(plate: Plate, position: Well, label: Label?) -> Bool {
  opaque

  if not plate.format.has(position) { return false }
  well = if plate.loaded is :backward { plate.format.opposite(position) } else { position }
  fits(plate.records, Spot { plate: plate.name, well }, label)
}

// The same, for the result at this position, which may be excluded.
pub spec fn fits_result(plate: Plate, position: Well, label: Label?) -> Bool {
  opaque

  is_excluded = plate.excludes(position)
  is_empty = fits_position(plate, position, none)
  is_mixed = fits_position(plate, position, :mixture)
  match label {
    none => is_empty
    some(:excluded) => is_excluded and not is_empty and not is_mixed
    some(:excluded_mixture) => is_excluded and is_mixed
    else => not is_excluded and fits_position(plate, position, label)
  }
}

pub fn label_result(plate: Plate, position: Well) -> Label? {
  proved require plate.format.has(position)

  claim fits_result(plate, position, result)

  label = try label_for(plate.records, plate.spot_at(position))
  if plate.first_exclusion(position) is none { return label }
  if label is :mixture { :excluded_mixture } else { :excluded }
}

// Returns none for a well with no sample in it.
pub fn label_for(records: Records, spot: Spot) -> Label? {
  claim (result is none)
    == every sample in records.bench.samples { not holds(records, spot, sample) }

  // A well that two samples went into is a mixture, and no other is.
  claim (result is some(:mixture)) == any a in records.bench.samples {
    any b in records.bench.samples {
      a != b and holds(records, spot, a) and holds(records, spot, b)
    }
  }

  // No variant's name goes on another's result.
  claim if result is some(:variant(name)) {
    every sample in records.bench.samples {
      if holds(records, spot, sample) {
        records.samples.get(sample) is some(:variant(variant)) and name == names.file_safe(variant)
      }
    }
  }

  match records.bench.content(spot) {
    :empty | :reagent => none
    :mixture(_, _) => :mixture
    :single(origin) => match records.sample(origin) {
      :variant(name) => :variant(names.file_safe(name))
      :blank => :blank
      :bright => :bright
    }
  }
}
