// Finds a plate's controls, and judges it by what the reader measured in them and opposite them.
import ./geometry { Well }
import ./inventory { PlateFiles, ResultFile }
import ./labels { fits_position }
import ./measuring { Measurement, reading_at }
import ./names { Label }
import ./orientation { Control, MinBright, Ratio, Verdict, is_brighter, is_lit }
import ./plate { Plate }
import ./reading
import ./region { Region }

pub data Criteria { column: Text, ratio: Ratio, min_bright: MinBright }

spec fn are_kept_controls(plate: Plate, blank: Well, bright: Well) -> Bool {
  fits_position(plate, blank, :blank)
    and fits_position(plate, bright, :bright)
    and not plate.excludes(blank)
    and not plate.excludes(bright)
}

spec fn pair_passes(blank: Well, bright: Well, measured: [Measurement], ratio: Ratio) -> Bool {
  opaque

  is_brighter(reading_at(measured, bright), reading_at(measured, blank), ratio.units, 100)
}

spec fn rules_out_turn(
  plate: Plate,
  blank: Well,
  bright: Well,
  measured: [Measurement],
  ratio: Ratio,
) -> Bool {
  opaque

  plate.format.has(blank)
    and plate.format.has(bright)
    and not (plate.excludes(blank) or plate.excludes(plate.format.opposite(blank)))
    and not (plate.excludes(bright) or plate.excludes(plate.format.opposite(bright)))
    and reading_at(measured, plate.format.opposite(blank)) is some(low)
    and reading_at(measured, plate.format.opposite(bright)) is some(high)
    and not is_brighter(high, low, ratio.units + 100, 200)
}

// README.md's four conditions, over all the wells that the records make this plate's controls.
pub spec fn confirm(plate: Plate, measured: [Measurement], criteria: Criteria) -> Bool {
  opaque

  ratio = criteria.ratio
  all_lit = every bright: Well {
    if fits_position(plate, bright, :bright) and not plate.excludes(bright) {
      is_lit(reading_at(measured, bright), criteria.min_bright)
    }
  }

  all_pass = every blank: Well {
    every bright: Well {
      if are_kept_controls(plate, blank, bright) { pair_passes(blank, bright, measured, ratio) }
    }
  }

  all_lit
    and all_pass
    and keeps_two_thirds(plate, :blank)
    and keeps_two_thirds(plate, :bright)
    and are_enough(plate, :blank, blank => any bright: Well {
      fits_position(plate, bright, :bright)
        and rules_out_turn(plate, blank, bright, measured, ratio)
    })
    and are_enough(plate, :bright, bright => any blank: Well {
      fits_position(plate, blank, :blank) and rules_out_turn(plate, blank, bright, measured, ratio)
    })
}

// The harm: exclusions let a reversed plate through, though its real controls, which are in the
// opposite wells, all worked. Any of those may have gone unread.
pub proof fn reversed_plate_is_held(plate: Plate, measured: [Measurement], criteria: Criteria) {
  require every blank: Well {
    every bright: Well {
      if plate.format.has(blank)
          and plate.format.has(bright)
          and fits_position(plate, blank, :blank)
          and fits_position(plate, bright, :bright)
          and reading_at(measured, plate.format.opposite(blank)) is some(low)
          and reading_at(measured, plate.format.opposite(bright)) is some(high) {
        is_brighter(high, low, criteria.ratio.units, 100)
      }
    }
  }

  claim not confirm(plate, measured, criteria)
}

spec fn keeps_two_thirds(plate: Plate, kind: Label) -> Bool {
  opaque

  if Region.whole(plate.format).wells() returns wells {
    controls = wells.filter(well => fits_position(plate, well, kind))
    3 * controls.count(well => not plate.excludes(well)) >= 2 * controls.size
  }
}

// Whether two of the plate's controls of this kind count, or else its only one does.
spec fn are_enough(plate: Plate, kind: Label, counts: fn(Well) -> Bool) -> Bool {
  opaque

  any a: Well {
    any b: Well {
      fits_position(plate, a, kind)
        and fits_position(plate, b, kind)
        and counts(a)
        and counts(b)
        and (a != b or not has_several(plate, kind))
    }
  }
}

spec fn has_several(plate: Plate, kind: Label) -> Bool {
  any a: Well {
    any b: Well {
      a != b and fits_position(plate, a, kind) and fits_position(plate, b, kind)
    }
  }
}

spec fn is_control(plate: Plate, position: Well) -> Bool {
  fits_position(plate, position, :blank) or fits_position(plate, position, :bright)
}

// Whether this is a text file of a control, or of the well opposite one, and isn't excluded.
spec fn is_evidence(plate: Plate, file: ResultFile) -> Bool {
  plate.format.has(file.position)
    and (is_control(plate, file.position)
      or is_control(plate, plate.format.opposite(file.position)))
    and is_text(file)
    and not plate.excludes(file.position)
}

// Whether all of this plate's evidence was measured, and no other plate's.
pub spec fn is_complete(plate: Plate, found: PlateFiles, measured: [Measurement]) -> Bool {
  opaque

  is_own = every each in measured { found.files.has(each.file) }
  is_own and every file in found.files {
    if is_evidence(plate, file) {
      any each in measured { each.file == file }
    }
  }
}

pub fn check<E>(
  plate: Plate,
  found: PlateFiles,
  criteria: Criteria,
  read_file: fn(Str) -> List<u8> fails E,
) -> Verdict {
  proved require every file in found.files { plate.format.has(file.position) }

  claim if succeeds {
    last measuring.measure(_, column, _) returned measured
      and column == criteria.column
      and is_complete(plate, found, measured)
      and (result is :confirmed) == confirm(plate, measured, criteria)
  }

  (blanks, brights) = locate(plate)
  evidence = evidence_of(plate, found, Set.of(blanks + brights))
  measured = measuring.measure(evidence, criteria.column, read_file)
  prove is_complete(plate, found, measured)
  blank_controls = blanks.map(position => control_at(plate, position, measured))
  bright_controls = brights.map(position => control_at(plate, position, measured))
  proof thirds_agree(plate, :blank, blanks, blank_controls)
  proof thirds_agree(plate, :bright, brights, bright_controls)
  proof verdicts_agree(plate, blank_controls, bright_controls, measured, criteria)
  orientation.judge(blank_controls, bright_controls, criteria.ratio, criteria.min_bright)
}

// `positions` has all of the plate's controls.
fn evidence_of(plate: Plate, found: PlateFiles, positions: Set<Well>) -> List<ResultFile> {
  proved require every file in found.files { plate.format.has(file.position) }
  proved require every well: Well { positions.has(well) == is_control(plate, well) }

  claim every file in result { found.files.has(file) }
  claim every file in found.files {
    if is_evidence(plate, file) { result.has(file) }
  }

  found.files.filter(file => {
    counts = (positions.has(file.position) or positions.has(plate.format.opposite(file.position)))
      and is_text(file)
      and plate.first_exclusion(file.position) is none
    prove counts == is_evidence(plate, file)
    counts
  })
}

// Counts the plate's excluded controls, whether or not they have files.
pub fn excluded_count(plate: Plate) -> Int {
  Region.whole(plate.format).wells().count(position => {
    plate.first_exclusion(position) is not none
      and labels.label_for(plate.records, plate.spot_at(position)) is some(:blank | :bright)
  })
}

fn is_text(file: ResultFile) -> Bool { reading.is_text_extension(file.origin.extension()) }

// Whether `found` has each of the plate's controls of this kind just once, so that it can be
// counted.
spec fn lists_once(plate: Plate, kind: Label, found: [Well]) -> Bool {
  opaque

  if Region.whole(plate.format).wells() returns wells {
    return found == wells.filter(well => fits_position(plate, well, kind))
  }

  false
}

// Returns where the reader should have seen the blank controls, and the bright ones.
fn locate(plate: Plate) -> (List<Well>, List<Well>) {
  claim every well: Well { result.0.has(well) == fits_position(plate, well, :blank) }
  claim every well: Well { result.1.has(well) == fits_position(plate, well, :bright) }
  claim lists_once(plate, :blank, result.0)
  claim lists_once(plate, :bright, result.1)

  var blanks = List<Well>(), brights = List<Well>()
  wells = Region.whole(plate.format).wells()
  for at, position in wells {
    invariant blanks == wells[..at].filter(well => fits_position(plate, well, :blank))
    invariant brights == wells[..at].filter(well => fits_position(plate, well, :bright))

    label = labels.label_for(plate.records, plate.spot_at(position))
    prove (label is some(:blank)) == fits_position(plate, position, :blank)
    prove (label is some(:bright)) == fits_position(plate, position, :bright)
    if label is some(:blank) { blanks.push(position) }
    if label is some(:bright) { brights.push(position) }
  }

  (blanks, brights)
}

fn control_at(plate: Plate, position: Well, measured: [Measurement]) -> Control {
  proved require plate.format.has(position)

  opposite = plate.format.opposite(position)
  Control {
    position,
    own_reading: reading_at(measured, position),
    opposite_reading: reading_at(measured, opposite),
    is_excluded: plate.first_exclusion(position) is not none,
    is_opposite_excluded: plate.first_exclusion(opposite) is not none,
  }
}

// Whether these are all of the plate's controls of one kind, and no others.
spec fn are_all(plate: Plate, kind: Label, controls: [Control]) -> Bool {
  (every control in controls { fits_position(plate, control.position, kind) })
    and every well: Well {
      if fits_position(plate, well, kind) {
        any control in controls { control.position == well }
      }
    }
}

spec fn were_measured(plate: Plate, controls: [Control], measured: [Measurement]) -> Bool {
  every control in controls {
    plate.format.has(control.position)
      and control.own_reading == reading_at(measured, control.position)
      and control.opposite_reading == reading_at(measured, plate.format.opposite(control.position))
      and control.is_excluded == plate.excludes(control.position)
      and control.is_opposite_excluded == plate.excludes(plate.format.opposite(control.position))
  }
}

// What orientation.judge decides of the lists of controls is what `confirm` says of the plate.
proof fn verdicts_agree(
  plate: Plate,
  blanks: [Control],
  brights: [Control],
  measured: [Measurement],
  criteria: Criteria,
) {
  require are_all(plate, :blank, blanks), are_all(plate, :bright, brights)
  require were_measured(plate, blanks, measured), were_measured(plate, brights, measured)
  require orientation.keeps_two_thirds(blanks) == keeps_two_thirds(plate, :blank)
  require orientation.keeps_two_thirds(brights) == keeps_two_thirds(plate, :bright)

  claim confirm(plate, measured, criteria)
    == (orientation.keeps_two_thirds(blanks)
      and orientation.keeps_two_thirds(brights)
      and orientation.controls_pass(blanks, brights, criteria.ratio)
      and orientation.is_turn_ruled_out(blanks, brights, criteria.ratio)
      and every bright in brights {
        bright.is_excluded or is_lit(bright.own_reading, criteria.min_bright)
      })

  prove every blank in blanks {
    every bright in brights {
      orientation.tells_against_turn(blank, bright, criteria.ratio)
        == rules_out_turn(plate, blank.position, bright.position, measured, criteria.ratio)
    }
  }

  prove every blank in blanks {
    every bright in brights {
      is_brighter(bright.own_reading, blank.own_reading, criteria.ratio.units, 100)
        == pair_passes(blank.position, bright.position, measured, criteria.ratio)
    }
  }

  counts_agree(
    plate,
    :blank,
    blanks,
    blank => any bright in brights {
      orientation.tells_against_turn(blank, bright, criteria.ratio)
    },
    blank => any bright: Well {
      fits_position(plate, bright, :bright)
        and rules_out_turn(plate, blank, bright, measured, criteria.ratio)
    },
  )
  counts_agree(
    plate,
    :bright,
    brights,
    bright => any blank in blanks {
      orientation.tells_against_turn(blank, bright, criteria.ratio)
    },
    bright => any blank: Well {
      fits_position(plate, blank, :blank)
        and rules_out_turn(plate, blank, bright, measured, criteria.ratio)
    },
  )
  prove if orientation.is_turn_ruled_out(blanks, brights, criteria.ratio) {
    blanks.size > 0 and brights.size > 0
  }
}

proof fn counts_agree(
  plate: Plate,
  kind: Label,
  controls: [Control],
  control_counts: fn(Control) -> Bool,
  well_counts: fn(Well) -> Bool,
) {
  require are_all(plate, kind, controls)
  require every control in controls { control_counts(control) == well_counts(control.position) }

  claim orientation.are_enough(controls, control_counts) == are_enough(plate, kind, well_counts)
}

proof fn thirds_agree(plate: Plate, kind: Label, positions: [Well], controls: [Control]) {
  require lists_once(plate, kind, positions), controls.size == positions.size
  require every at, control in controls { control.is_excluded == plate.excludes(positions[at]) }

  claim orientation.keeps_two_thirds(controls) == keeps_two_thirds(plate, kind)

  prove controls.count(control => not control.is_excluded)
    == positions.count(well => not plate.excludes(well))
}
