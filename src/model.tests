// Generates whole experiments, and works out where their files belong. It follows README.md and
// NOTES.md, and shares no code with the program. A plate's wells are numbered row by row.
import random { Rng }

// The rows and columns of each size of plate.
pub const shapes: List<(Int, Int)> = [(2, 3), (3, 4), (4, 6), (6, 8), (8, 12), (16, 24), (32, 48)]

pub data Tray {
  name: Text,
  rows: Int,
  columns: Int,
  is_turned: Bool,
  is_recorded_turned: Bool,
  do_controls_work: Bool,
}

// A region of a tray, as it's written and as the wells in each of its rows.
data Area { tray: Int, text: Text, grid: List<List<Int>> }

data Step { from: Area, to: Area, volume: Text }

data Exclusion { area: Area, is_liquid: Bool }

const zero_volumes: List<Text> = ["0", "0.0", "0,0", "0 µl", "0.00nL"]
const other_volumes: List<Text> = ["", "5", "10", "0.5 µl", "0,05", "n/a"]

type Role = variant(Text) | blank | bright | reagent
data Material { tray: Int, well: Int, role: Role }
data Output { tray: Int, position: Int, name: Text, contents: Text, value: Int? }

pub type Lab {
  pub readonly trays: List<Tray> = [],
  layout: List<(Area, Role)> = [],
  transfers: List<Step> = [],
  exclusions: List<Exclusion> = [],
  outputs: List<Output> = [],
  pub readonly ratio: Int,
  pub readonly min_bright: Int,
}

fn Tray.size(self) -> Int { @rows * @columns }

fn Tray.opposite(self, well: Int) -> Int { @size() - 1 - well }

fn Tray.well_name(self, well: Int) -> Text {
  rows = "A B C D E F G H I J K L M N O P Q R S T U V W X Y Z AA AB AC AD AE AF".words().list()
  "{rows[well / @columns]}{well % @columns + 1}"
}

fn Area.wells(self) -> List<Int> { @grid.flat_map(row => row) }

fn Area.shape(self) -> (Int, Int) { (@grid.size, @grid[0].size) }

// What's in each well of each tray, after these transfers.
fn Lab.materials(self, steps: [Step]) -> List<List<List<Material>>> {
  var held = @trays.map(tray => List.filled(tray.size(), List<Material>()))
  for (area, role) in @layout {
    for well in area.wells() {
      held[area.tray][well].push(Material { tray: area.tray, well, role })
    }
  }

  carry(edit held, steps)
  held
}

// Adds all that's in each step's sources to its targets.
fn carry<T: Equal + Copy>(edit held: List<List<List<T>>>, steps: [Step]) {
  for step in steps {
    (from, to) = (step.from, step.to)
    sources = from.wells()
    for at, well in to.wells() {
      source = if sources is [only] { only } else { sources[at] }
      for material in copy held[from.tray][source] { held[to.tray][well].push_unique(material) }
    }
  }
}

fn Lab.working_transfers(self) -> List<Step> {
  @transfers.filter(step => not zero_volumes.has(step.volume))
}

// The indexes of the rows that exclude each of the reader's positions on this tray.
fn Lab.excluding_rows(self, tray: Int) -> List<List<Int>> {
  var bad = @trays.map(each => List.filled(each.size(), List<Int>()))
  for at, row in @exclusions {
    if not row.is_liquid { continue }
    for well in row.area.wells() { bad[row.area.tray][well].push(at) }
  }

  carry(edit bad, @working_transfers())
  var rows = if @trays[tray].is_recorded_turned { bad[tray].reversed() } else { copy bad[tray] }
  for at, row in @exclusions {
    if row.is_liquid or row.area.tray != tray { continue }
    for position in row.area.wells() { rows[position].push(at) }
  }

  rows.map(found => found.sorted())
}

const blank_label = "controls/blank"
const bright_label = "controls/bright"
const mixture_label = "mixtures/mixture"

// The label for each position in which the reader sees this tray.
fn Lab.labels(self, tray: Int, is_turned: Bool) -> List<Text?> {
  labels = @materials(@working_transfers())[tray].map(materials => label_of(materials))
  if is_turned { labels.reversed() } else { labels }
}

// The labels that the records give this tray's results.
fn Lab.result_labels(self, tray: Int) -> List<Text?> {
  var labels = @labels(tray, @trays[tray].is_recorded_turned)
  for position, rows in @excluding_rows(tray) {
    if rows.is_empty() or labels[position] is none { continue }
    is_mixed = labels[position] == mixture_label
    labels[position] = if is_mixed { "excluded/mixture" } else { "excluded/excluded" }
  }

  labels
}

fn label_of(materials: [Material]) -> Text? {
  match materials.map(material => material.role).filter(role => role is not :reagent) {
    [] => none
    [:blank] => blank_label
    [:bright] => bright_label
    [:variant(name)] => "variants/{name.replace("/", "_")}/{name.replace("/", "_")}"
    else => mixture_label
  }
}

pub fn Lab.is_confirmed(self, index: Int) -> Bool {
  tray = @trays[index]
  var values = List.filled(tray.size(), List<Int>())
  for output in @outputs {
    if output.tray == index and output.value is some(value) {
      values[output.position].push_unique(value)
    }
  }

  labels = @labels(index, tray.is_recorded_turned)
  positions = List.filled_by(tray.size(), position => position)
  brights = positions.filter(position => labels[position] == bright_label)
  blanks = positions.filter(position => labels[position] == blank_label)
  is_excluded = @excluding_rows(index).map(rows => not rows.is_empty())
  for kind in [blanks, brights] {
    if kind.count(position => is_excluded[position]) > kind.size / 3 { return false }
  }

  var used_blanks = Set<Int>(), used_brights = Set<Int>()
  for blank in blanks {
    for bright in brights {
      if is_excluded[blank] or is_excluded[bright] { continue }
      ([low], [high]) = (values[blank], values[bright]) else return false
      if high < @min_bright or high < @ratio * low.abs() { return false }
      if is_excluded[tray.opposite(blank)] or is_excluded[tray.opposite(bright)] { continue }
      ([far_low], [far_high]) =
        (values[tray.opposite(blank)], values[tray.opposite(bright)]) else continue
      if far_high <= 0 or 2 * far_high < (@ratio + 1) * far_low.abs() {
        used_blanks.add(blank)
        used_brights.add(bright)
      }
    }
  }

  used_blanks.size >= blanks.size.clamp(1, 2) and used_brights.size >= brights.size.clamp(1, 2)
}

// The trays that were read, and that their controls don't confirm.
pub fn Lab.held_names(self) -> List<Text> {
  were_read = Set.of(@outputs.map(output => output.tray)).keys()
  were_read.filter(tray => not @is_confirmed(tray)).map(tray => @trays[tray].name)
}

// The contents of each result, by the path that the reader gave it.
pub fn Lab.original_files(self) -> Map<Text, Text> {
  Map.of(@outputs, output => (@path(output, none), output.contents))
}

// The same, by the path that it should have after a rename.
pub fn Lab.renamed_files(self) -> Map<Text, Text> {
  var files = Map<Text, Text>()
  for index, tray in @trays {
    (labels, is_confirmed) = (@result_labels(index), @is_confirmed(index))
    for output in @outputs.filter(each => each.tray == index) {
      files[@path(output, if is_confirmed { labels[output.position] } else { none })] =
        output.contents
    }
  }

  files
}

// The path that each result would have if every plate were confirmed.
pub fn Lab.true_paths(self) -> Set<Text> {
  labels = List.filled_by(@trays.size, index => @result_labels(index))
  Set.of(@outputs.map(output => @path(output, labels[output.tray][output.position])))
}

// The indexes of the rows that exclude each result, by the path that the reader gave it.
pub fn Lab.excluding_rows_by_path(self) -> Map<Text, List<Int>> {
  rows = List.filled_by(@trays.size, index => @excluding_rows(index))
  Map.of(@outputs, output => (@path(output, none), rows[output.tray][output.position]))
}

fn Lab.path(self, output: Output, label: Text?) -> Text {
  tray = @trays[output.tray].name
  if label is some(text) {
    "renamed/{text}@{tray}@{output.name}"
  } else {
    "results/{tray}/{output.name}"
  }
}

pub fn Lab.options(self) -> Text {
  "--column od --min-ratio {@ratio} --min-bright {@min_bright}"
}

pub fn Lab.plates_text(self) -> Text {
  "plate,wells,loaded\n"
    + @trays
      .map(tray => {
        "{tray.name},{tray.size()},{if tray.is_recorded_turned { "backward" } else { "" }}\n"
      })
      .join("")
}

pub fn Lab.layout_text(self) -> Text {
  "plate,wells,role,name\n"
    + @layout
      .map(((area, role)) => match role {
        :variant(name) => "{@cells(area)},variant,{name}\n"
        else => "{@cells(area)},{role},\n"
      })
      .join("")
}

pub fn Lab.transfers_text(self) -> Text {
  rows = @transfers.map(step => "{@cells(step.from)},{@cells(step.to)},\"{step.volume}\"\n")
  "from_plate,from_wells,to_plate,to_wells,volume\n" + rows.join("")
}

// Each row's reason has its index.
pub fn Lab.excluded_text(self) -> Text {
  var text = "plate,wells,kind,reason\n"
  for at, row in @exclusions {
    text += "{@cells(row.area)},{if row.is_liquid { "liquid" } else { "reading" }},reason {at}\n"
  }

  text
}

fn Lab.cells(self, area: Area) -> Text { "{@trays[area.tray].name},{area.text}" }

const variants: List<Text> = ["WT", "A12V/L45P", "G7S", "blank", "mixture", "excluded"]

// These fall on both sides of the limits that a blank of 10 sets.
const levels = [-10, 0, 10, 14, 15, 19, 20, 29, 30, 200]

fn pick<T: Copy>(edit rng: Rng, items: [T]) -> T { items[rng.below(items.size)] }

// Draws an experiment whose plates have some of these shapes.
pub fn Lab.generate(edit rng: Rng, allowed: [(Int, Int)]) -> Lab {
  var lab = Lab { ratio: rng.between(2, 3), min_bright: pick(edit rng, [1, 30, 200]) }
  for index in 0..rng.between(2, 4) {
    (rows, columns) = pick(edit rng, allowed)
    is_turned = rng.chance(0.4)
    lab.trays.push(Tray {
      name: "p{index}",
      rows,
      columns,
      is_turned,
      is_recorded_turned: is_turned != rng.chance(0.2),
      do_controls_work: rng.chance(0.8),
    })

    if index == 0 or rng.chance(0.6) { lab.lay_out(edit rng, index) }
  }

  for _ in 0..rng.below(7) { lab.add_transfer(edit rng) }
  for index in 0..lab.trays.size { lab.read(edit rng, index) }
  for _ in 0..rng.below(6) { lab.add_exclusion(edit rng) }
  lab
}

fn Lab.draw_area(self, edit rng: Rng, index: Int, is_one_well: Bool) -> Area {
  tray = @trays[index]
  (top, left) = (rng.below(tray.rows), rng.below(tray.columns))
  (bottom, right) = (rng.between(top, tray.rows - 1), rng.between(left, tray.columns - 1))
  first = tray.well_name(top * tray.columns + left)
  last = tray.well_name(bottom * tray.columns + right)
  corner = tray.well_name(top % 2 * tray.columns + left % 2)
  if is_one_well {
    return @area(index, first, (row, column) => row == top and column == left)
  }

  match rng.below(3) {
    0 => @area(index, "all", (_, _) => true)
    1 => @area(
      index,
      "quadrant {corner}",
      (row, column) => row % 2 == top % 2 and column % 2 == left % 2,
    )
    else => @area(
      index,
      "{first}:{last}",
      (row, column) => top <= row <= bottom and left <= column <= right,
    )
  }
}

fn Lab.area(self, index: Int, text: Str, has: fn(Int, Int) -> Bool) -> Area {
  width = @trays[index].columns
  wells = List
    .filled_by(@trays[index].size(), well => well)
    .filter(well => has(well / width, well % width))
  Area { tray: index, text, grid: wells.group_by(well => well / width).values() }
}

// Places a few controls, and then whichever samples and reagents find their wells free.
fn Lab.lay_out(edit self, edit rng: Rng, index: Int) {
  control_count = rng.between(2, 8)
  var roles = List<Role>.filled_by(control_count, at => if at % 2 == 0 { :blank } else { :bright })
  var used = Set<Int>()
  for _ in 0..8 {
    roles.push(if rng.chance(0.2) { :reagent } else { :variant(pick(edit rng, variants)) })
  }

  for at, role in roles {
    is_one_well = at < control_count or rng.chance(0.3)
    area = @draw_area(edit rng, index, is_one_well)
    if area.wells().any(well => used.has(well)) { continue }
    used.extend(area.wells())
    @layout.push((area, role))
  }
}

// Draws rows until it finds one that the records allow, which doesn't depend on any volume.
fn Lab.add_transfer(edit self, edit rng: Rng) {
  held = @materials(@transfers)
  is_to_one_well = rng.chance(0.2)  // This can make a mixture and leave the controls alone.
  is_from_one_well = is_to_one_well or rng.chance(0.2)
  for _ in 0..30 {
    (source, target) = (rng.below(@trays.size), rng.below(@trays.size))
    from = @draw_area(edit rng, source, is_from_one_well)
    to = @draw_area(edit rng, target, is_to_one_well)
    drawn = Set.of(from.wells())
    if not is_from_one_well and from.shape() != to.shape() { continue }
    if source == target and to.wells().any(well => drawn.has(well)) { continue }
    if drawn.all(well => held[source][well].is_empty()) { continue }
    volume = pick(edit rng, if rng.chance(0.25) { zero_volumes } else { other_volumes })
    @transfers.push(Step { from, to, volume })
    return
  }
}

// Most of these go by label, so that a large plate's few controls and mixtures are hit too, as are
// the wells opposite them.
fn Lab.add_exclusion(edit self, edit rng: Rng) {
  index = rng.below(@trays.size)
  var area = @draw_area(edit rng, index, false)
  if rng.chance(0.8) {
    labels = @labels(index, rng.chance(0.3))
    groups = List.filled_by(labels.size, well => well).group_by(well => labels[well]).values()
    group = pick(edit rng, groups)
    well = pick(edit rng, group)
    area = Area { tray: index, text: @trays[index].well_name(well), grid: [[well]] }
  }

  @exclusions.push(Exclusion { area, is_liquid: rng.chance(0.6) })
}

// Some wells get no file, some a second one, and some a file that has no reading.
fn Lab.read(edit self, edit rng: Rng, index: Int) {
  tray = @trays[index]
  missing_share = pick(edit rng, [0.0, 0.0, 0.05, 0.3])
  for position, label in @labels(index, tray.is_turned) {
    var level = pick(edit rng, levels)
    if label == blank_label { level = pick(edit rng, [-10, 0, 10]) }
    if label == bright_label and tray.do_controls_work { level = 200 }
    if not rng.chance(missing_share) { @write(index, position, "csv", level) }
    match rng.below(20) {
      0 => @write(index, position, "png", level + 1)
      1 => @write(index, position, "TXT", level)
      2 => @write(index, position, "tsv", level + 1)
      3 => @write(index, position, "raw.csv", none)
      else => {}
    }
  }
}

// No two files have the same contents, so a test can tell which went where.
fn Lab.write(edit self, tray: Int, position: Int, extension: Str, level: Int?) {
  cell = level.map(number => "{number}") else "OVRFLW"
  @outputs.push(Output {
    tray,
    position,
    name: "{@trays[tray].well_name(position)}.{extension}",
    contents: "serial,od\n{@outputs.size},{cell}\n",
    value: if extension == "png" { none } else { level },
  })
}

pub type Correction =
  | extra_transfer
  | missing_transfer
  | misspelled_variants
  | wrong_way_around
  | missing_exclusion
  | extra_exclusion

// Changes the records, as someone who found this mistake in them would.
pub fn Lab.correct(edit self, edit rng: Rng, correction: Correction) {
  match correction {
    :extra_transfer => _ = @transfers.pop()
    :missing_transfer => @add_transfer(edit rng)
    :missing_exclusion => @add_exclusion(edit rng)
    :extra_exclusion => if not @exclusions.is_empty() { _ = @exclusions.remove(0) }
    :misspelled_variants => for edit row in @layout {
      if row.1 is :variant(name) { row.1 = :variant(name.lower_ascii()) }
    }
    :wrong_way_around => {
      edit tray = @trays[rng.below(@trays.size)]
      tray.is_recorded_turned = not tray.is_recorded_turned
    }
  }
}
