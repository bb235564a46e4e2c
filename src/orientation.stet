// Decides whether a plate's controls confirm the way that it's recorded as having been loaded.
import ./geometry { Well }
import ./reading { Reading }

// How many times as bright as every blank each bright control has to be.
pub type Ratio = Decimal(2) where it > 1, "must be above 1"

// The least that each bright control has to read, whatever the blanks do.
pub type MinBright = Reading where it > 0, "must be above 0"

pub data Control {
  position: Well,  // where the reader should have seen it
  own_reading: Reading?,
  opposite_reading: Reading?,
  is_excluded: Bool = false,
  is_opposite_excluded: Bool = false,
}

pub type Kind = blank | bright

pub type Doubt =
  | too_many_excluded(kind: Kind, excluded: Int, total: Int)
  | too_few_controls
  | reversed   // the controls fit only the other way around
  | ambiguous  // they fit, but the other way around isn't ruled out
  | unread(Well)
  | too_close(blank: Control, bright: Control)
  | too_dim(bright: Control, needed: MinBright)

pub type Verdict = confirmed | doubted(Doubt)

// Whether both were read, and the bright one is at least times/per as bright. A blank counts by its
// distance from zero, or else any noise would outshine a negative one.
pub spec fn is_brighter(bright: Reading?, blank: Reading?, times: Int, per: Int) -> Bool {
  bright is some(high)
    and blank is some(low)
    and high.units > 0
    and high.units * per >= times * max(low.units, -low.units)
}

// Whether the wells opposite these two can't have held controls that worked. Those would only need
// half the usual margin, so that a little noise can't settle a close call.
spec fn fails_when_turned(blank: Control, bright: Control, ratio: Ratio) -> Bool {
  blank.opposite_reading is not none
    and bright.opposite_reading is not none
    and not is_brighter(bright.opposite_reading, blank.opposite_reading, ratio.units + 100, 200)
}

pub spec fn tells_against_turn(blank: Control, bright: Control, ratio: Ratio) -> Bool {
  not (blank.is_excluded or blank.is_opposite_excluded)
    and not (bright.is_excluded or bright.is_opposite_excluded)
    and fails_when_turned(blank, bright, ratio)
}

pub spec fn has_several(controls: [Control]) -> Bool {
  any a in controls {
    any b in controls { a.position != b.position }
  }
}

// Whether such pairs use two wells of each kind between them, or else the only one that there is.
pub spec fn is_turn_ruled_out(blanks: [Control], brights: [Control], ratio: Ratio) -> Bool {
  are_enough(blanks, blank => any bright in brights { tells_against_turn(blank, bright, ratio) })
    and are_enough(brights, bright => any blank in blanks {
      tells_against_turn(blank, bright, ratio)
    })
}

pub spec fn are_enough(controls: [Control], counts: fn(Control) -> Bool) -> Bool {
  opaque

  any a in controls {
    any b in controls {
      counts(a) and counts(b) and (a.position != b.position or not has_several(controls))
    }
  }
}

pub spec fn controls_pass(blanks: [Control], brights: [Control], ratio: Ratio) -> Bool {
  blanks.size > 0 and brights.size > 0 and every blank in blanks {
    every bright in brights {
      blank.is_excluded
        or bright.is_excluded
        or is_brighter(bright.own_reading, blank.own_reading, ratio.units, 100)
    }
  }
}

pub spec fn is_lit(bright: Reading?, min_bright: MinBright) -> Bool {
  bright is some(value) and value >= min_bright
}

pub spec fn keeps_two_thirds(controls: [Control]) -> Bool {
  3 * controls.count(control => not control.is_excluded) >= 2 * controls.size
}

// `brights` is in order of position, and the first that's too dim is the one that's named.
pub fn judge(
  blanks: [Control],
  brights: [Control],
  ratio: Ratio,
  min_bright: MinBright,
) -> Verdict {
  claim (result is :confirmed)
    == (keeps_two_thirds(blanks)
      and keeps_two_thirds(brights)
      and controls_pass(blanks, brights, ratio)
      and is_turn_ruled_out(blanks, brights, ratio)
      and every bright in brights { bright.is_excluded or is_lit(bright.own_reading, min_bright) })

  // The harm: a plate is confirmed although its controls show up in the opposite wells.
  claim if result is :confirmed {
    not every blank in blanks {
      every bright in brights {
        is_brighter(bright.opposite_reading, blank.opposite_reading, ratio.units, 100)
      }
    }
  }

  // The harm: a turn is ruled out that wouldn't be if nothing were excluded.
  claim if result is :confirmed {
    are_enough(blanks, blank => any bright in brights { fails_when_turned(blank, bright, ratio) })
      and are_enough(brights, bright => any blank in blanks {
        fails_when_turned(blank, bright, ratio)
      })
  }

  // The harm: one control that failed is all that tells against a turn, though it had a spare.
  claim if result is :confirmed and has_several(blanks) {
    every failed: Well {
      any blank in blanks {
        blank.position != failed
          and any bright in brights { tells_against_turn(blank, bright, ratio) }
      }
    }
  }

  claim if result is :confirmed and has_several(brights) {
    every failed: Well {
      any bright in brights {
        bright.position != failed
          and any blank in blanks { tells_against_turn(blank, bright, ratio) }
      }
    }
  }

  // The harm: a plate is confirmed by a bright control that didn't light up.
  claim if result is :confirmed {
    every bright in brights {
      bright.is_excluded or (bright.own_reading is some(value) and value >= min_bright)
    }
  }

  if (too_many_excluded(:blank, blanks) else too_many_excluded(:bright, brights)) is some(doubt) {
    return :doubted(doubt)
  }

  if blanks.is_empty() or brights.is_empty() { return :doubted(:too_few_controls) }
  kept_blanks = blanks.filter(blank => not blank.is_excluded)
  kept_brights = brights.filter(bright => not bright.is_excluded)
  if not fit_as_recorded(kept_blanks, kept_brights, ratio) {
    return :doubted(explain_failure(kept_blanks, kept_brights, ratio))
  }

  // Excluded controls stay in these lists, so that no exclusion lowers the number that's needed.
  is_settled = has_enough(
    blanks,
    blank => brights.any(bright => refutes_turn(blank, bright, ratio)),
  ) and has_enough(brights, bright => blanks.any(blank => refutes_turn(blank, bright, ratio)))
  if not is_settled { return :doubted(:ambiguous) }
  dim = kept_brights.first_where(bright => bright.own_reading is some(value) and value < min_bright)
    else return :confirmed
  :doubted(:too_dim(dim, min_bright))
}

fn too_many_excluded(kind: Kind, controls: [Control]) -> Doubt? {
  excluded = controls.count(control => control.is_excluded)
  if 3 * excluded > controls.size {
    :too_many_excluded(kind, excluded, controls.size)
  } else {
    none
  }
}

fn fit_as_recorded(blanks: [Control], brights: [Control], ratio: Ratio) -> Bool {
  blanks.all(blank => brights.all(bright => passes(bright.own_reading, blank.own_reading, ratio)))
}

// If the plate was turned, an excluded well is really in the opposite position. So neither of the
// two says anything for or against a turn.
fn Control.has_say(self) -> Bool { not @is_excluded and not @is_opposite_excluded }

fn refutes_turn(blank: Control, bright: Control, ratio: Ratio) -> Bool {
  blank.has_say()
    and bright.has_say()
    and refutes(bright.opposite_reading, blank.opposite_reading, ratio)
}

// Whether two of these controls count, or else the only one does.
fn has_enough(controls: [Control], counts: fn(Control) -> Bool) -> Bool {
  first = controls.first_where(control => counts(control)) else return false
  controls.all(other => other.position == first.position)
    or controls.any(other => other.position != first.position and counts(other))
}

fn passes(bright: Reading?, blank: Reading?, ratio: Ratio) -> Bool {
  claim result == is_brighter(bright, blank, ratio.units, 100)

  bright is some(high) and blank is some(low) and outshines(high, low, ratio.units, 100)
}

// Whether these two readings can't be a working bright control and a blank. One that's missing
// shows nothing.
fn refutes(bright: Reading?, blank: Reading?, ratio: Ratio) -> Bool {
  claim result
    == (bright is not none
      and blank is not none
      and not is_brighter(bright, blank, ratio.units + 100, 200))

  bright is some(high)
    and blank is some(low)
    and not outshines(high, low, i128(ratio.units) + 100, 200)
}

fn outshines(bright: Reading, blank: Reading, times: i128, per: u8) -> Bool {
  bright > 0 and i128(bright.units) * i128(per) >= times * magnitude(blank)
}

fn magnitude(value: Reading) -> i128 { max(i128(value.units), -i128(value.units)) }

// Whether the controls that have a say fit only the other way around. With none of one kind, they
// fit both ways.
fn show_turn(all_blanks: [Control], all_brights: [Control], ratio: Ratio) -> Bool {
  blanks = all_blanks.filter(blank => blank.has_say())
  brights = all_brights.filter(bright => bright.has_say())
  not fit_as_recorded(blanks, brights, ratio)
    and blanks.all(
      blank => brights.all(bright => passes(bright.opposite_reading, blank.opposite_reading, ratio))
    )
}

fn explain_failure(blanks: [Control], brights: [Control], ratio: Ratio) -> Doubt {
  if show_turn(blanks, brights, ratio) { return :reversed }
  for control in blanks + brights {
    if control.own_reading is none { return :unread(control.position) }
  }

  for blank in blanks {
    if brights.first_where(bright => not passes(bright.own_reading, blank.own_reading, ratio))
        is some(dim) {
      return :too_close(blank, dim)
    }
  }

  panic("the controls failed, so some pair did")
}
