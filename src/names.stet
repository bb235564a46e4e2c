// The paths that a result can have inside an experiment's folder: the reader's, one with a label,
// and a held name, which replaces a wrong label if a second read may have taken the reader's.
//
//     results/assay1/B03.csv
//     renamed/variants/A12V/A12V@assay1@B03.csv
//     renamed/held/held@assay1@B03.csv
//
// Each spells out the plate and the reader's own name for the file, so there's no log of renames
// that could be lost or fall behind.
import unicode
import ./geometry { Well }

pub const results_folder = "results"
pub const renamed_folder = "renamed"
pub const held_folder = "renamed/held"
const held_prefix = "{held_folder}/"

// The longest file name that common file systems take.
const max_name_bytes = 255

// Text that fits between the separators of a path.
pub type Part = Text where not it.has('@') and not it.has('/')

// The plate that the reader read, and the name that it gave the file.
pub data Origin { plate: Part, file: Part }

pub type Label = variant(Part) | blank | bright | mixture | excluded | excluded_mixture

// Whether someone who reads this path sees that label on it.
pub spec fn bears(path: Str, label: Label?) -> Bool {
  shown = path.cut('@').0
  match label {
    none => path.cut('/').0 == "results" and shown == path
    some(:variant(name)) => shown == "renamed/variants/{name}/{name}"
    some(:blank) => shown == "renamed/controls/blank"
    some(:bright) => shown == "renamed/controls/bright"
    some(:mixture) => shown == "renamed/mixtures/mixture"
    some(:excluded) => shown == "renamed/excluded/excluded"
    some(:excluded_mixture) => shown == "renamed/excluded/mixture"
  }
}

pub spec fn is_held_name(path: Str) -> Bool { path.cut('@').0 == "renamed/held/held" }

// Whether the path says nothing about what was in its well.
pub spec fn is_neutral(path: Str) -> Bool { bears(path, none) or is_held_name(path) }

// No variant's name, however odd, makes a path look like another variant's, a control's or a held
// one.
pub proof fn bears_one_label(path: Str, a: Label?, b: Label?) {
  require bears(path, a) and bears(path, b)

  claim a == b and not is_held_name(path)
}

pub proof fn is_outside_good_folders(path: Str) {
  require is_neutral(path) or bears(path, :excluded) or bears(path, :excluded_mixture)

  claim not path.starts_with("renamed/variants/")
  claim not path.starts_with("renamed/controls/")
  claim not path.starts_with("renamed/mixtures/")
}

pub fn Origin.original_path(self) -> Text {
  claim origin_of(result) == self
  claim bears(result, none)

  "{results_folder}/{@plate}/{@file}"
}

pub fn Origin.labeled_path(self, label: Label) -> Text {
  claim origin_of(result) == self
  claim bears(result, label)

  prefix = match label {
    :variant(name) => "variants/{name}/{name}"
    :blank => "controls/blank"
    :bright => "controls/bright"
    :mixture => "mixtures/mixture"
    :excluded => "excluded/excluded"
    :excluded_mixture => "excluded/mixture"
  }

  "{renamed_folder}/{prefix}@{@plate}@{@file}"
}

pub fn Origin.held_path(self) -> Text {
  claim origin_of(result) == self
  claim is_held_name(result)

  "{held_folder}/held@{@plate}@{@file}"
}

// Whoever sees a file in there knows not to trust its name, whatever that is and however deep.
pub fn is_in_held_folder(path: Str) -> Bool { path.starts_with(held_prefix) }

// Whether the file could be in the way of a held name. Unlike the test above, this is the disk's
// view: it may ignore the folder's case, and a file in a subfolder can't have such a name.
pub fn may_take_held_name(path: Str) -> Bool { folder_key(path) == held_folder }

// Reads any kind of path.
pub fn origin_of(path: Str) -> Origin? {
  (top, some(rest)) = path.cut('/') else return none
  (plate, file) = if top == results_folder {
    rest.cut('/')
  } else if top == renamed_folder {
    (try rest.cut('@').1).cut('@')
  } else {
    return none
  }

  Origin { plate: try Part.of(plate), file: try Part.of(try file) }
}

pub spec fn is_from(path: Str, plate_name: Str) -> Bool {
  origin_of(path) is some(origin) and origin.plate == plate_name
}

// Whether the path is that of a result from the chosen plate, if one was chosen.
pub spec fn is_chosen(path: Str, plate_name: Text?) -> Bool {
  if plate_name is some(name) { is_from(path, name) }
}

pub fn parent_of(path: Str) -> Text { path.cut_last('/').0 }

// The folder that the path is in, as a disk that ignores case sees it.
pub fn folder_key(path: Str) -> Text { unicode.name_key(parent_of(path)) }

pub fn is_too_long(path: Str) -> Bool {
  path.cut_last('/').1 is some(name) and name.size > max_name_bytes
}

// The position that the reader named the file for, which is all that comes before the first dot.
pub fn Origin.position(self) -> Well? { Well.parse(@file.cut('.').0) }

pub fn Origin.extension(self) -> Text { (@file.cut('.').1 else "").lower_ascii() }

// Spells a name so that every common file system takes it, and none hides it.
pub fn file_safe(name: Str) -> Part {
  var safe = ""
  letters = name.char_list()
  for at, letter in letters {
    is_outer_dot = letter == '.' and (at == 0 or at == letters.size - 1)
    is_reserved = letter is '/' | '\\' | ':' | '*' | '?' | '"' | '<' | '>' | '|' | '@'
    safe.push_char(
      if is_outer_dot or is_reserved or letter.is_unsafe_to_print() { '_' } else { letter }
    )
  }

  safe
}
