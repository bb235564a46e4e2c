# Notes

## Open questions about the spec
- Should more lines count as headers than those that start with a letter? For rule 13's sake, some do.
  With `--column 486`, so does a line whose first cell has only symbols, or only symbols before a letter
  (`,486` and `#time,486`, but not `#1,486`). A file that's just `486` is unread, and so is one that ends
  by repeating a header such as `390,486`. A true reading of exactly 486 in such a line is lost.
- Should a table's only row be distrusted? Two cases still get past rule 13, since each looks just like a
  good file: a cut-off second header that starts with a number (`486,nm / 486,time`), and a footer under
  a row that looks like units (`sample,reading / WT,OVRFLW / CV%,1.2`).

## Rules that must always hold
1. A file that bears a variant's name came from exactly one original sample, of that variant.
2. A well that more than one sample went into is labeled as a mixture.
3. No file is labeled unless its plate's controls confirm which way the plate was loaded.
4. I can always get back a file's original plate and position, even without the records.
5. No result is lost, overwritten or altered, even if the command is cut off halfway.
6. A preview changes nothing, and a rename does what the preview showed.
7. On a plate with two or more controls of each kind, no single opposite well decides that it wasn't
   turned.
8. After a `rename` that exits with 0 or 1, no result bears a label that the records don't support,
   even on a plate that was read twice.
9. After a `rename` that exits with 0 or 1, no excluded result is in the variant, control or mixture
   folders, however many transfers lie between it and the bad well, and no other result is in
   renamed/excluded/.
10. No exclusion ever helps to rule out a turn. A plate that went in the other way from its record,
    and whose controls all worked, is held whatever I exclude.
11. With `--plate`, no other plate's result is moved.
12. `--plate` never moves a file to a name that it wouldn't get without the option.
13. A header is never taken for a reading, nor is a footer whose letters differ from the rows'.
14. A row whose volume is zero moves nothing, whatever letter its unit starts with.

Rules 8 and 9 are about every plate's results, with or without `--plate`.

## Other rules that a user would notice
- A sample is one starting well. So two wells of one variant that are pooled make a mixture, and so do
  a sample and a control. Reagents don't count.
- Every size of plate has quadrants. Those of a 6-well or 12-well plate differ in shape.
- A transfer adds to its target and never empties its source. A volume matters only if it's zero. Other
  extra columns are ignored, apart from a misnamed column of volumes.
- A zero volume may have a sign or an exponent, as in `0.00E+00`. Its unit is any one word that starts
  with a letter and has no digits. So `0 µl (failed)` and `0-5` are transfers.
- The layout is in place before the first transfer. A well that it doesn't list starts empty.
- A row of transfers is refused if all its source wells are empty, or if it fills one of them. For
  this, every row counts as having worked, so no volume changes which records are accepted.
- Any mistake in the records stops the command before it renames anything.
- A control that another sample or control went into is a mixture, and isn't used in the check.
- A blank counts by its distance from zero. Readings are rounded to six places. One beyond about
  9 trillion, or in a UTF-16 file, counts as unread.
- `--min-bright` plays no part in ruling out a turn, and is given as the reason for a hold only if
  nothing else is wrong with the controls. The one that's named is the first by the reader's row and
  then column, even on a plate that was loaded backward.
- `--min-bright` goes by its value, as `--min-ratio` does, so `0.0500000` and `5e-2` are accepted. One
  that's beyond any reading exits with 2.
- A result's table starts at the first line that names the column, and has to run unbroken to the end
  of the file. With a footer, a second table, or the column's name over two different columns, the
  file counts as unread.
- Above the first row, a line in which no cell starts with a number is skipped as units. If its first
  cell outside the reading's column is a well's name, as in `A01,OVRFLW`, the rows still need its letters.
- In a result, the letters of any alphabet count, and so does a byte that isn't UTF-8.
- If a well has several text files, those that give a reading have to agree.
- A file from a well with no recorded sample keeps its name. So do links, and files that aren't
  named for a well, or whose plate's name is empty or starts with a dot. They're listed, and don't
  change the exit code. Hidden files aren't moved or listed.
- A plate is also held if it isn't in plates.csv, has a result for a well that it lacks, or would
  need a file name of over 255 bytes.
- When a plate that was renamed becomes held, `rename` gives its files their original names back.
- Two files with one position and extension mean that the plate was read twice. The line that holds
  it names two such files by the paths that they had when the command began.
- A file in renamed/held/ stays there while its plate has two reads, even if the records are changed
  back. Such a plate's controls aren't checked, so the labels that the records support stay.
- If a held name would be over 255 bytes, `preview` and `rename` exit with 2, before anything is moved.
  On a disk that ignores case, two held names that differ only by case are one name.
- Two hard links to one result aren't a second read. `rename` and `undo` drop the extra name, which
  is what an interrupted rename leaves on some disks.
- In a variant's file name, `/ \ : * ? " < > | @`, control characters and a dot at either end become
  `_`. Two variants that would then differ only by case, or not at all, are refused.
- A plate's name can't have those characters, and has to be spelled the same everywhere.
- renamed/ belongs to the command, which moves results back into place there and removes empty
  folders.
- If a link, a folder or another file has a name that a move needs, `preview`, `rename` and `undo`
  name it and exit with 2, before anything is moved. On a disk that ignores case, that includes the
  name in another case, and any file, even a hidden one, that would keep the folder WT from becoming wt.
- `trace` takes the position in the file's name. It follows the records, and doesn't check controls.
- An exclusion's kind may be in any case, as a role may. An excluded.csv with only its header
  excludes nothing. One with no header, or that can't be read, exits with 2.
- A bad well that's empty still makes its targets bad. An excluded position silences the opposite
  one even if it has no sample or no file, and `trace` gives its rows all the same.
- An excluded result's files aren't opened for a reading.
- A control that's opposite an excluded result still has to meet the ratio. If only such controls
  fail, and the wells that remain fit both ways, the plate is held and its line names the control.
  It isn't called "turned 180 degrees".
- With `--plate`, another plate's files aren't opened, its extra hard links aren't listed or dropped,
  and a name that only its moves need stops nothing. Empty folders in renamed/ are still removed.
- With `--plate`, any file can still be in the way, even one that isn't listed.
- Another plate's wrong label stops `--plate` even if only its case is wrong, or it's on an extra hard
  link, or that plate isn't in plates.csv. A file in renamed/held/ never does, whatever its name.
- A mistake in the records is reported first, then a plate with no results, then another plate's wrong
  label, and then a file that's in the way. With no results/ folder and nothing renamed, `--plate` also
  says that the plate has no results.
- If `--plate` is given twice, the last one counts, as with any option.
