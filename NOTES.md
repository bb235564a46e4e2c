# Notes

## Rules that must always hold
1. A file that bears a variant's name came from exactly one original sample, of that variant.
2. A well that more than one sample went into is labeled as a mixture.
3. No file is labeled unless its plate's controls confirm which way the plate was loaded.
4. I can always get back a file's original plate and position, even without the records.
5. No result is lost, overwritten or altered, even if the command is cut off halfway.
6. A preview changes nothing, and a rename does what the preview showed.
7. On a plate with two or more controls of each kind, no single opposite well decides that it wasn't
   turned.
8. After a `rename` that exits with 0 or 1, no result bears a label that the records don't support.
   So no excluded result is in the variant, control or mixture folders, however many transfers lie
   between it and the bad well, and no other result is in renamed/excluded/. This covers every plate,
   even one that was read twice or that `--plate` leaves out.
9. No exclusion ever helps to rule out a turn. A plate that went in the other way from its record,
   and whose controls all worked, is held whatever I exclude.
10. With `--plate`, no other plate's result is moved.
11. `--plate` never moves a file to a name that it wouldn't get without the option.
12. A row whose volume is zero moves nothing, whatever letter its unit starts with.
13. A header is never taken for a reading, nor is a footer whose letters differ from the rows'.
    README.md gives two limits to this, since a table's only row is trusted: a second header that starts
    with a number can be taken for a row (`486,nm / 486,time`), and so can a footer with no row above it
    (`sample,reading / WT,OVRFLW / CV%,1.2`).

## Other rules that a user would notice

### The records
- A sample is one starting well. So two wells of one variant that are pooled make a mixture, and so do
  a sample and a control, or two controls. Reagents don't count.
- The layout is in place before the first transfer. A well that it doesn't list starts empty.
- A transfer adds to its target and never empties its source.
- Every size of plate has quadrants. Those of a 6-well or 12-well plate differ in shape.
- A zero volume may have a sign or an exponent, as in `0.00E+00`. Its unit is any one word that starts
  with a letter and has no digits. So `0 µl (failed)` and `0-5` are transfers.
- A row of transfers is refused if all its source wells are empty, or if it fills one of them. For
  this, every row counts as having worked, so no volume changes which records are accepted.
- Extra columns are ignored, apart from a misnamed column of volumes.
- A role, or an exclusion's kind, may be in any case.
- An excluded.csv with only its header excludes nothing. One with no header, or that can't be read,
  exits with 2.
- In a variant's file name, `/ \ : * ? " < > | @`, control characters and a dot at either end become
  `_`. Two variants that would then differ only by case, or not at all, are refused. A plate's name
  can't have those characters, and has to be spelled the same everywhere.
- `trace` takes the position in the file's name, even if there's no such file. It follows the records,
  and doesn't check controls.

### Readings
- A reading beyond about 9 trillion, or in a UTF-16 file, counts as unread.
- A result's table starts at the first line that names the column. A header that names it twice leaves
  the file unread.
- If a line is skipped as units, but its first cell outside the reading's column is a well's name, as in
  `A01,OVRFLW`, the rows still need its letters.
- With `--column 486`, a line above the first row that names the column is a further header unless its
  first cell starts with a number, after any symbols. So `#1,486` is a row. A file that's just `486` is
  unread. A true reading of exactly 486 is lost there, and in any line that's taken for a header.
- In a result, the letters of any alphabet count, and so does a byte that isn't UTF-8.
- If a well has several text files, those that give a reading have to agree.
- An excluded result's files aren't opened for a reading.

### Holding a plate
- A plate is also held if it isn't in plates.csv, has a result for a well that it lacks, or would
  need a file name of over 255 bytes.
- A blank counts by its distance from zero.
- `--min-bright` is given as the reason for a hold only if nothing else is wrong with the controls. The
  one that's named is the first by the reader's row and then column, even on a plate that was loaded
  backward.
- `--min-bright` and `--min-ratio` go by their values, so `0.0500000` and `5e-2` are both 0.05. A
  `--min-bright` that's beyond any reading exits with 2.
- An excluded position silences the opposite one even if it has no sample or no file. A control that's
  opposite it still has to meet the ratio. If only such controls fail, and the wells that remain fit both
  ways, the plate is held and its line names the control. It isn't called "turned 180 degrees".
- Two files with one position and extension mean that the plate was read twice. The line that holds
  it names two such files by the paths that they had when the command began. Its controls aren't
  checked, and its files in renamed/held/ stay there even if the records are changed back.

### Files
- A file from a well with no recorded sample keeps its name. So do links, and files that aren't
  named for a well, or whose plate's name is empty or starts with a dot. They're listed, and don't
  change the exit code. Hidden files aren't moved or listed.
- Two hard links to one result aren't a second read. `rename` and `undo` drop the extra name, which
  is what an interrupted rename leaves on some disks.
- renamed/ belongs to the command, which moves results back into place there. Every `rename` and `undo`
  removes all of its empty folders.
- If a link, a folder or any other file, listed or not, has a name that a move needs, `preview`, `rename`
  and `undo` name it and exit with 2, before anything is moved. A held name of over 255 bytes stops
  `preview` and `rename` in the same way.
- On a disk that ignores case, two names that differ only by case are one name, held names included.
  Any file, even a hidden one, that would keep the folder WT from becoming wt is in the way there.

### Options
- If an option is given twice, the last one counts.
- With `--plate`, another plate's files aren't opened, its extra hard links aren't listed or dropped,
  and a name that only its moves need stops nothing.
- Another plate's wrong label stops `--plate` even if only its case is wrong, or it's on an extra hard
  link, or that plate isn't in plates.csv.
- A mistake in the records is reported first, then a plate with no results, then another plate's wrong
  label, and then a file that's in the way. With no results/ folder and nothing renamed, the plate has
  no results.
