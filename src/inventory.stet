// Sorts the files of an experiment by where they came from, whether or not they've been renamed.
import ./geometry { Well }
import ./names { Label, Origin }

pub type ResultFile {
  pub readonly path: Text,
  pub readonly origin: Origin,
  pub readonly position: Well,
}
  claim names.origin_of(@path) == @origin and @origin.position() == @position

pub fn ResultFile.at(path: Str) -> ResultFile? {
  origin = try names.origin_of(path)

  // The reader's name for such a file would be hidden, or not in a plate's folder at all.
  if origin.plate.is_empty() or origin.plate.starts_with(".") { return none }
  ResultFile { path, origin, position: try origin.position() }
}

// With no label, a file belongs under the reader's name for it.
pub fn ResultFile.target(self, label: Label?) -> Text {
  claim names.origin_of(result) == @origin and names.bears(result, label)

  if label is some(given) { @origin.labeled_path(given) } else { @origin.original_path() }
}

// The results of one plate, in order of position.
pub type PlateFiles { pub readonly name: Text, pub readonly files: List<ResultFile> }
  claim every file in @files { file.origin.plate == @name }

// Whether one of the files has the origin that this path spells out.
pub spec fn PlateFiles.has_result(self, path: Str) -> Bool {
  any file in @files { names.origin_of(path) == file.origin }
}

// Two files of one kind for the same position. Their plate was read twice, perhaps once each way
// around, and moving any of its files could blend the two reads.
pub data Duplicate { first: Text, second: Text }

pub fn PlateFiles.duplicate(self) -> Duplicate? {
  var seen = Map<(Well, Text), Text>()
  for file in @files {
    first = seen.get_or_insert((file.position, file.origin.extension()), file.path)
    if first != file.path { return Duplicate { first, second: file.path } }
  }

  none
}

// A second name for the file at `kept`. A rename that's cut off leaves one on some disks.
pub type Leftover { pub readonly path: Text, pub readonly kept: Text }
  claim @path != @kept and names.origin_of(@path) == names.origin_of(@kept)

// The paths of all that's below results/ and renamed/. Only the last list has hidden ones.
pub data Listing {
  files: List<Text>,
  links: List<Text> = [],  // and pipes and the like, none of which is ever a result
  folders: List<Text> = [],
  hidden: List<Text> = [],
}

// Results by plate, and the files and links that aren't results.
pub data Selection { plates: List<PlateFiles> = [], strays: List<Text> = [] }

pub type Inventory {
  pub readonly chosen: Selection,
  pub readonly left_out: Selection = Selection {},  // by --plate, though it can still be in the way
  pub readonly leftovers: List<Leftover> = [],      // of the chosen plates
  pub readonly folders: List<Text>,
  pub readonly hidden: List<Text>,
}

// With no `plate_name`, every plate is chosen. `is_one_file` says whether two paths are hard links
// to one file.
pub fn Inventory.of<E>(
  listing: Listing,
  plate_name: Text?,
  is_one_file: fn(Str, Str) -> Bool fails E,
) -> Inventory {
  claim if succeeds and plate_name is some(name) { result.has_only(name) }
  claim if succeeds {
    last sort_by_plate returned whole and every file: ResultFile {
      if whole.has(file) { result.accounts_for(file) }
    }
  }

  chosen = sort_by_plate(listing.files, listing.links)
  var inventory = Inventory { chosen, folders: listing.folders, hidden: listing.hidden }
  if plate_name is some(name) { inventory.narrow(name) }
  inventory.separate_leftovers(is_one_file)
  inventory
}

pub fn sort_by_plate(files: [Text], links: [Text]) -> Selection {
  // A plate has all of its results, so none is kept from the check of its controls.
  claim every found in result.plates {
    every path in files {
      if ResultFile.at(path) is some(file) and file.origin.plate == found.name {
        found.files.has(file)
      }
    }
  }

  var by_plate = Map<Text, List<ResultFile>>(), strays = copy links
  for at, path in files {
    invariant every seen in files[..at] {
      if ResultFile.at(seen) is some(file) {
        by_plate.get(file.origin.plate) is some(found) and found.has(file)
      }
    }

    invariant every name, found in by_plate {
      every file in found { file.origin.plate == name }
    }

    if ResultFile.at(path) is some(file) {
      by_plate.get_or_insert(file.origin.plate, []).push(file)
    } else {
      strays.push(path)
    }
  }

  var plates = List<PlateFiles>()
  for name, found in by_plate {
    invariant every group in plates {
      by_plate.get(group.name) is some(own) and every file in own { group.files.has(file) }
    }

    in_order = found.sorted_by(file => (file.position, file.origin.file[..], file.path[..]))
    plates.push(PlateFiles { name, files: in_order })
  }

  Selection { plates: plates.sorted_by(found => found.name[..]), strays: strays.sorted() }
}

pub spec fn Selection.has(self, file: ResultFile) -> Bool {
  any found in @plates { found.files.has(file) }
}

pub spec fn Inventory.accounts_for(self, file: ResultFile) -> Bool {
  @chosen.has(file)
    or @left_out.has(file)
    or any leftover in @leftovers { leftover.path == file.path }
}

pub spec fn Inventory.has_only(self, plate_name: Str) -> Bool {
  (every found in @chosen.plates { found.name == plate_name })
    and every leftover in @leftovers { names.is_from(leftover.path, plate_name) }
}

pub data NoResults { plate: Text }

pub NoResults is Shown {
  fn text(self) -> Text { "there are no results for plate {@plate}" }
}

// Leaves out all but one plate's results, and the strays in its folder.
fn Inventory.narrow(edit self, plate_name: Str) {
  claim succeeds == any found in old @chosen.plates { found.name == plate_name }

  // The plate keeps all of its results, so it's judged as it would be among the others.
  claim if succeeds {
    @chosen.plates == (old @chosen.plates).filter(found => found.name == plate_name)
  }

  claim every file: ResultFile {
    if (old self).accounts_for(file) { @accounts_for(file) }
  }

  if not @chosen.plates.any(found => found.name == plate_name) {
    fail NoResults { plate: plate_name }
  }

  folder = "{names.results_folder}/{plate_name}/"
  @left_out.strays += @chosen.strays.filter(path => not path.starts_with(folder))
  @left_out.plates += @chosen.plates.filter(found => found.name != plate_name)
  @chosen.strays.retain(path => path.starts_with(folder))
  @chosen.plates.retain(found => found.name == plate_name)
}

// Sets the leftovers apart, so that they aren't taken for a second read of the plate.
fn Inventory.separate_leftovers<E>(edit self, is_one_file: fn(Str, Str) -> Bool fails E) {
  claim every name: Text {
    if (old self).has_only(name) { @has_only(name) }
  }

  claim every file: ResultFile {
    if (old self).accounts_for(file) { @accounts_for(file) }
  }

  for edit found in @chosen.plates {
    invariant every file: ResultFile {
      if (old self).accounts_for(file) { @accounts_for(file) }
    }

    var kept_paths = Map<Text, List<Text>>(), files = List<ResultFile>()
    spec earlier = @leftovers

    // Backward, so that the reader's own name is the one that's kept.
    for at, file in reverse found.files {
      invariant every leftover in earlier { @leftovers.has(leftover) }
      invariant every seen in found.files[at..] {
        files.has(seen) or any leftover in @leftovers { leftover.path == seen.path }
      }

      invariant every name, paths in kept_paths {
        every path in paths {
          names.origin_of(path) is some(origin)
            and origin.plate == found.name
            and origin.file == name
        }
      }

      // A plate that was read twice has several files with one origin, and any may have two names.
      edit alike = kept_paths.get_or_insert(file.origin.file, [])
      if alike.first_where(kept => kept != file.path and is_one_file(file.path, kept))
          is some(kept) {
        @leftovers.push(Leftover { path: file.path, kept })
      } else {
        alike.push(file.path)
        files.push(file)
      }
    }

    found.files = files.reversed()
  }
}
