// Finds a plate's controls, and judges it by what the reader measured in them and opposite them.
import ./inventory { PlateFiles, ResultFile }
import ./labels { fits_position }
import ./measuring { Measurement, reading_at }
import ./names { Label }
import ./orientation { Control, MinBright, Ratio, Verdict, is_brighter, is_lit }
import ./plate { Format, Spot, Well }
import ./reading
import ./records { Plate, Records }
import ./region { Region }

pub data Criteria { column: Text, ratio: Ratio, min_bright: MinBright }

spec fn are_kept_controls(records: Records, plate_name: Text, blank: Well, bright: Well) -> Bool {
  fits_position(records, plate_name, blank, :blank)
    and fits_position(records, plate_name, bright, :bright)
    and not records.excludes(plate_name, blank)
    and not records.excludes(plate_name, bright)
}

spec fn pair_passes(blank: Well, bright: Well, measured: [Measurement], ratio: Ratio) -> Bool {
  opaque

  is_brighter(reading_at(measured, bright), reading_at(measured, blank), ratio.units, 100)
}

spec fn rules_out_turn(
  records: Records,
  plate_name: Text,
  format: Format,
  blank: Well,
  bright: Well,
  measured: [Measurement],
  ratio: Ratio,
) -> Bool {
  opaque

  format.has(blank)
    and format.has(bright)
    and not (records.excludes(plate_name, blank)
      or records.excludes(plate_name, format.opposite(blank)))
    and not (records.excludes(plate_name, bright)
      or records.excludes(plate_name, format.opposite(bright)))
    and reading_at(measured, format.opposite(blank)) is some(low)
    and reading_at(measured, format.opposite(bright)) is some(high)
    and not is_brighter(high, low, ratio.units + 100, 200)
}

// README.md's four conditions, over all the wells that the records make this plate's controls.
pub spec fn confirm(
  records: Records,
  plate_name: Text,
  measured: [Measurement],
  criteria: Criteria,
) -> Bool {
  opaque

  listed = records.plates.get(plate_name) else return false
  ratio = criteria.ratio
  all_lit = every bright: Well {
    if fits_position(records, plate_name, bright, :bright)
        and not records.excludes(plate_name, bright) {
      is_lit(reading_at(measured, bright), criteria.min_bright)
    }
  }

  all_pass = every blank: Well {
    every bright: Well {
      if are_kept_controls(records, plate_name, blank, bright) {
        pair_passes(blank, bright, measured, ratio)
      }
    }
  }

  all_lit
    and all_pass
    and keeps_two_thirds(records, plate_name, listed.format, :blank)
    and keeps_two_thirds(records, plate_name, listed.format, :bright)
    and are_enough(records, plate_name, :blank, blank => any bright: Well {
      fits_position(records, plate_name, bright, :bright)
        and rules_out_turn(records, plate_name, listed.format, blank, bright, measured, ratio)
    })
    and are_enough(records, plate_name, :bright, bright => any blank: Well {
      fits_position(records, plate_name, blank, :blank)
        and rules_out_turn(records, plate_name, listed.format, blank, bright, measured, ratio)
    })
}

// The harm: exclusions let a reversed plate through, though its real controls, which are in the
// opposite wells, all worked. Any of those may have gone unread.
pub proof fn reversed_plate_is_held(
  records: Records,
  plate_name: Text,
  listed: Plate,
  measured: [Measurement],
  criteria: Criteria,
) {
  require records.plates.get(plate_name) == listed
  require every blank: Well {
    every bright: Well {
      if listed.format.has(blank)
          and listed.format.has(bright)
          and fits_position(records, plate_name, blank, :blank)
          and fits_position(records, plate_name, bright, :bright)
          and reading_at(measured, listed.format.opposite(blank)) is some(low)
          and reading_at(measured, listed.format.opposite(bright)) is some(high) {
        is_brighter(high, low, criteria.ratio.units, 100)
      }
    }
  }

  claim not confirm(records, plate_name, measured, criteria)
}

spec fn keeps_two_thirds(records: Records, plate_name: Text, format: Format, kind: Label) -> Bool {
  opaque

  if Region.whole(format).wells() returns wells {
    controls = wells.filter(well => fits_position(records, plate_name, well, kind))
    3 * controls.count(well => not records.excludes(plate_name, well)) >= 2 * controls.size
  }
}

// Whether two of the plate's controls of this kind count, or else its only one does.
spec fn are_enough(
  records: Records,
  plate_name: Text,
  kind: Label,
  counts: fn(Well) -> Bool,
) -> Bool {
  opaque

  any a: Well {
    any b: Well {
      fits_position(records, plate_name, a, kind)
        and fits_position(records, plate_name, b, kind)
        and counts(a)
        and counts(b)
        and (a != b or not has_several(records, plate_name, kind))
    }
  }
}

spec fn has_several(records: Records, plate_name: Text, kind: Label) -> Bool {
  any a: Well {
    any b: Well {
      a != b
        and fits_position(records, plate_name, a, kind)
        and fits_position(records, plate_name, b, kind)
    }
  }
}

spec fn is_control(records: Records, plate_name: Text, position: Well) -> Bool {
  fits_position(records, plate_name, position, :blank)
    or fits_position(records, plate_name, position, :bright)
}

// Whether this is a text file of a control, or of the well opposite one, and isn't excluded.
spec fn is_evidence(records: Records, plate_name: Text, file: ResultFile) -> Bool {
  records.plates.get(plate_name) is some(listed)
    and listed.format.has(file.position)
    and (is_control(records, plate_name, file.position)
      or is_control(records, plate_name, listed.format.opposite(file.position)))
    and is_text(file)
    and not records.excludes(plate_name, file.position)
}

// Whether all of this plate's evidence was measured, and no other plate's.
pub spec fn is_complete(records: Records, found: PlateFiles, measured: [Measurement]) -> Bool {
  opaque

  is_own = every each in measured { found.files.has(each.file) }
  is_own and every file in found.files {
    if is_evidence(records, found.name, file) {
      any each in measured { each.file == file }
    }
  }
}

pub fn check<E>(
  records: Records,
  listed: Plate,
  found: PlateFiles,
  criteria: Criteria,
  read_file: fn(Str) -> List<u8> fails E,
) -> Verdict {
  proved require records.plates.get(found.name) == listed
  proved require every file in found.files { listed.format.has(file.position) }

  claim if succeeds {
    last measuring.measure(_, column, _) returned measured
      and column == criteria.column
      and is_complete(records, found, measured)
      and (result is :confirmed) == confirm(records, found.name, measured, criteria)
  }

  (blanks, brights) = locate(records, found.name, listed)
  evidence = evidence_of(records, listed, found, Set.of(blanks + brights))
  measured = measuring.measure(evidence, criteria.column, read_file)
  prove is_complete(records, found, measured)
  blank_controls =
    blanks.map(position => control_at(records, found.name, listed, position, measured))
  bright_controls =
    brights.map(position => control_at(records, found.name, listed, position, measured))
  proof thirds_agree(records, found.name, listed.format, :blank, blanks, blank_controls)
  proof thirds_agree(records, found.name, listed.format, :bright, brights, bright_controls)
  proof verdicts_agree(
    records, found.name, listed, blank_controls, bright_controls, measured, criteria,
  )
  orientation.judge(blank_controls, bright_controls, criteria.ratio, criteria.min_bright)
}

// `positions` has all of the plate's controls.
fn evidence_of(
  records: Records,
  listed: Plate,
  found: PlateFiles,
  positions: Set<Well>,
) -> List<ResultFile> {
  proved require records.plates.get(found.name) == listed
  proved require every file in found.files { listed.format.has(file.position) }
  proved require every well: Well { positions.has(well) == is_control(records, found.name, well) }

  claim every file in result { found.files.has(file) }
  claim every file in found.files {
    if is_evidence(records, found.name, file) { result.has(file) }
  }

  found.files.filter(file => {
    (positions.has(file.position) or positions.has(listed.format.opposite(file.position)))
      and is_text(file)
      and records.first_exclusion(found.name, listed, file.position) is none
  })
}

// Counts the plate's excluded controls, whether or not they have files.
pub fn excluded_count(records: Records, plate_name: Text) -> Int {
  listed = records.plates[plate_name]
  Region.whole(listed.format).wells().count(position => {
    records.first_exclusion(plate_name, listed, position) is not none
      and labels.label_for(records, Spot { plate: plate_name, well: listed.well_at(position) })
        is some(:blank | :bright)
  })
}

fn is_text(file: ResultFile) -> Bool { reading.is_text_extension(file.origin.extension()) }

// Whether `found` has each of the plate's controls of this kind just once, so that it can be
// counted.
spec fn lists_once(
  records: Records,
  plate_name: Text,
  format: Format,
  kind: Label,
  found: [Well],
) -> Bool {
  opaque

  if Region.whole(format).wells() returns wells {
    return found == wells.filter(well => fits_position(records, plate_name, well, kind))
  }

  false
}

// Returns where the reader should have seen the blank controls, and the bright ones.
fn locate(records: Records, plate_name: Text, listed: Plate) -> (List<Well>, List<Well>) {
  proved require records.plates.get(plate_name) == listed

  claim every well: Well {
    result.0.has(well) == fits_position(records, plate_name, well, :blank)
  }

  claim every well: Well {
    result.1.has(well) == fits_position(records, plate_name, well, :bright)
  }

  claim lists_once(records, plate_name, listed.format, :blank, result.0)
  claim lists_once(records, plate_name, listed.format, :bright, result.1)

  var blanks = List<Well>(), brights = List<Well>()
  wells = Region.whole(listed.format).wells()
  for at, position in wells {
    invariant blanks == wells[..at].filter(well => fits_position(records, plate_name, well, :blank))
    invariant brights
      == wells[..at].filter(well => fits_position(records, plate_name, well, :bright))

    label = labels.label_for(records, Spot { plate: plate_name, well: listed.well_at(position) })
    prove (label is some(:blank)) == fits_position(records, plate_name, position, :blank)
    prove (label is some(:bright)) == fits_position(records, plate_name, position, :bright)
    if label is some(:blank) { blanks.push(position) }
    if label is some(:bright) { brights.push(position) }
  }

  (blanks, brights)
}

fn control_at(
  records: Records,
  plate_name: Text,
  listed: Plate,
  position: Well,
  measured: [Measurement],
) -> Control {
  proved require records.plates.get(plate_name) == listed and listed.format.has(position)

  opposite = listed.format.opposite(position)
  Control {
    position,
    own_reading: reading_at(measured, position),
    opposite_reading: reading_at(measured, opposite),
    is_excluded: records.first_exclusion(plate_name, listed, position) is not none,
    is_opposite_excluded: records.first_exclusion(plate_name, listed, opposite) is not none,
  }
}

// Whether these are all of the plate's controls of one kind, and no others.
spec fn are_all(records: Records, plate_name: Text, kind: Label, controls: [Control]) -> Bool {
  (every control in controls { fits_position(records, plate_name, control.position, kind) })
    and every well: Well {
      if fits_position(records, plate_name, well, kind) {
        any control in controls { control.position == well }
      }
    }
}

spec fn were_measured(
  records: Records,
  plate_name: Text,
  format: Format,
  controls: [Control],
  measured: [Measurement],
) -> Bool {
  every control in controls {
    format.has(control.position)
      and control.own_reading == reading_at(measured, control.position)
      and control.opposite_reading == reading_at(measured, format.opposite(control.position))
      and control.is_excluded == records.excludes(plate_name, control.position)
      and control.is_opposite_excluded
        == records.excludes(plate_name, format.opposite(control.position))
  }
}

// What orientation.judge decides of the lists of controls is what `confirm` says of the plate.
proof fn verdicts_agree(
  records: Records,
  plate_name: Text,
  listed: Plate,
  blanks: [Control],
  brights: [Control],
  measured: [Measurement],
  criteria: Criteria,
) {
  require records.plates.get(plate_name) == listed
  require are_all(records, plate_name, :blank, blanks),
    are_all(records, plate_name, :bright, brights)
  require were_measured(records, plate_name, listed.format, blanks, measured),
    were_measured(records, plate_name, listed.format, brights, measured)
  require orientation.keeps_two_thirds(blanks)
    == keeps_two_thirds(records, plate_name, listed.format, :blank)
  require orientation.keeps_two_thirds(brights)
    == keeps_two_thirds(records, plate_name, listed.format, :bright)

  claim confirm(records, plate_name, measured, criteria)
    == (orientation.keeps_two_thirds(blanks)
      and orientation.keeps_two_thirds(brights)
      and orientation.controls_pass(blanks, brights, criteria.ratio)
      and orientation.is_turn_ruled_out(blanks, brights, criteria.ratio)
      and every bright in brights {
        bright.is_excluded or is_lit(bright.own_reading, criteria.min_bright)
      })

  prove every blank in blanks {
    every bright in brights {
      orientation.tells_against_turn(blank, bright, criteria.ratio) == rules_out_turn(
        records, plate_name, listed.format, blank.position, bright.position, measured,
        criteria.ratio,
      )
    }
  }

  prove every blank in blanks {
    every bright in brights {
      is_brighter(bright.own_reading, blank.own_reading, criteria.ratio.units, 100)
        == pair_passes(blank.position, bright.position, measured, criteria.ratio)
    }
  }

  counts_agree(
    records,
    plate_name,
    :blank,
    blanks,
    blank => any bright in brights {
      orientation.tells_against_turn(blank, bright, criteria.ratio)
    },
    blank => any bright: Well {
      fits_position(records, plate_name, bright, :bright)
        and rules_out_turn(
          records, plate_name, listed.format, blank, bright, measured, criteria.ratio,
        )
    },
  )
  counts_agree(
    records,
    plate_name,
    :bright,
    brights,
    bright => any blank in blanks {
      orientation.tells_against_turn(blank, bright, criteria.ratio)
    },
    bright => any blank: Well {
      fits_position(records, plate_name, blank, :blank)
        and rules_out_turn(
          records, plate_name, listed.format, blank, bright, measured, criteria.ratio,
        )
    },
  )
  prove if orientation.is_turn_ruled_out(blanks, brights, criteria.ratio) {
    blanks.size > 0 and brights.size > 0
  }
}

proof fn counts_agree(
  records: Records,
  plate_name: Text,
  kind: Label,
  controls: [Control],
  control_counts: fn(Control) -> Bool,
  well_counts: fn(Well) -> Bool,
) {
  require are_all(records, plate_name, kind, controls)
  require every control in controls { control_counts(control) == well_counts(control.position) }

  claim orientation.are_enough(controls, control_counts)
    == are_enough(records, plate_name, kind, well_counts)
}

proof fn thirds_agree(
  records: Records,
  plate_name: Text,
  format: Format,
  kind: Label,
  positions: [Well],
  controls: [Control],
) {
  require lists_once(records, plate_name, format, kind, positions), controls.size == positions.size
  require every at, control in controls {
    control.is_excluded == records.excludes(plate_name, positions[at])
  }

  claim orientation.keeps_two_thirds(controls)
    == keeps_two_thirds(records, plate_name, format, kind)

  prove controls.count(control => not control.is_excluded)
    == positions.count(well => not records.excludes(plate_name, well))
}
