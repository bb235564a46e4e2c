# wellname

An enzyme lab tests its variants in plates, which are trays with a grid of small wells. The plate reader
names each result file by its well alone. wellname follows the lab's record of liquid transfers back to
the sample that each well came from, and renames the file for that sample:

    results/assay1/C01.csv  ->  renamed/variants/A12V/A12V@assay1@C01.csv
    results/assay1/D06.csv  ->  renamed/mixtures/mixture@assay1@D06.csv
    results/assay1/A01.csv  ->  renamed/controls/blank@assay1@A01.csv

The part before the first `@` is the file's *label*. The rest keeps the plate and the reader's own name
for the file, so a rename can always be undone.

If a plate went into the reader backward, all of its labels would be wrong. So wellname first looks at
the plate's controls, which are wells that are known to read blank or bright. Unless they confirm which
way the plate was loaded, it's *held* for review, and its files aren't given labels.

## Try it

The folder example/ is a small experiment with two plates of results. From the top of this project,
build the program and make a copy of the example:

    stet build && cp tmp/main tmp/wellname
    rm -rf tmp/demo && cp -R example tmp/demo && cd tmp

`preview` shows where each file would go, and changes nothing. This is the end of its listing:

    $ ./wellname preview demo | tail -n 11
    renamed/variants/WT/
      WT@assay1@A05.csv <- results/assay1/A05.csv (from lib1 A03)
      WT@assay1@A06.csv <- results/assay1/A06.csv (from lib2 A03)
      WT@assay1@B05.csv <- results/assay1/B05.csv (from lib3 A03)
      WT@assay1@B06.csv <- results/assay1/B06.csv (from lib4 A03)

    Plates:
      assay1: confirmed as loaded forward
      assay2: HELD FOR REVIEW. Its controls show it turned 180 degrees from what plates.csv says.

    24 files to rename, 1 plate held. Nothing was changed.

`rename` makes those moves, and `trace` shows where one well's liquid came from. `undo` gives the files
their original names back, and doesn't need the records to do so.

    $ ./wellname rename demo | tail -n 1
    24 files renamed, 1 plate held.
    $ ./wellname trace demo assay1 D06
    assay1 D06 holds a mixture of 2 samples
      A12V from lib1 B01
      S102A from lib4 B03
    transfers.csv, line 5: lib4 B03 -> assay1 D06
    transfers.csv, line 12: lib1 B01 -> assay1 D06
    $ ./wellname undo demo
    24 files restored, 0 plates held.

The exit code is 0 when all is well, and 1 if a plate is held. It's 2 for a mistake in the arguments or
the records, a file that's in the way, or a failure of the disk. A mistake in the records stops the
command before it renames anything.

Run `rename` again after an interruption, or after you correct the records. It moves whatever isn't in
its right place. If a plate that was renamed is now held, its files get their original names back, unless
it [was read twice](#a-plate-that-was-read-twice). Read the [limits](#limits) before you rely on the labels.

## An experiment's folder

An experiment has its results, and three or four sheets that you keep, which are called its *records*.

| File | Columns | What it holds |
|-|-|-|
| plates.csv | plate, wells, loaded | It lists the plates. Each has 6, 12, 24, 48, 96, 384 or 1536 wells. `loaded` is optional, and is `forward` or `backward`. |
| layout.csv | plate, wells, role, name | It says what the wells start with. The role is `variant`, `blank`, `bright` or `reagent`. Only a variant needs a name. |
| transfers.csv | from_plate, from_wells, to_plate, to_wells, volume | It lists the transfers in the order that they happened. `volume` is optional. |
| excluded.csv | plate, wells, kind, reason | It's optional, and [lists bad wells](#excluding-bad-wells). |
| results/PLATE/WELL.csv | | Each plate has one read, with a file for each well. Files with other extensions, such as .png, are renamed too. |

Wells are written as `B3`, `A1:H1`, `all`, or `quadrant A1` (or `A2`, `B1`, `B2`), which is every
second row and column from that well. A transfer joins two regions of one shape, or fills a region
from one well. So these rows interleave four 96-well plates into one of 384:

    from_plate,from_wells,to_plate,to_wells
    lib1,all,assay1,quadrant A1
    lib2,all,assay1,quadrant A2
    lib3,all,assay1,quadrant B1
    lib4,all,assay1,quadrant B2

A row whose volume is zero (`0`, `0.0`, `0,0`, `0 µl`) moves nothing, and `trace` leaves it out. With any
other volume, even an empty cell, the row is a transfer.

If transfers.csv has no `volume` column, but has one whose name contains `volume` in any case, such as
`Volume (µl)`, that's a mistake in the records. Beside a `volume` column, such columns are ignored.

## The orientation check

Controls are traced like any sample. A plate is confirmed if all of these hold:

- At most a third of its blanks are excluded, and at most a third of its bright controls.
- It has a blank and a bright control, and every bright one reads at least 3 times every blank,
  leaving out those that are excluded. `--min-ratio` changes the 3.
- Every bright control that isn't excluded reads at least 0.05, so that noise confirms nothing.
  `--min-bright` changes that to any number above zero with at most six decimal places.
- It can't have been turned by 180 degrees. A pair of opposite wells rules that out if its would-be
  bright control reads less than 2 times its would-be blank (halfway from 1 to the ratio). Between
  them, such pairs must use at least two would-be blanks and two would-be bright controls. Where the
  plate has only one control of a kind, that one is enough for its kind.

A good plate is held if the wells opposite its controls weren't read, or if their samples look too
much like controls. To avoid that, use two or more of each kind, and put each blank opposite a bright
control. Then no sample has a say. On a plate of 96 wells:

    plate,wells,role,name
    assay1,A1:B1,blank,
    assay1,G12:H12,bright,

If a plate is held because it really did go in backward, write `backward` in its `loaded` column.
The controls then have to confirm that, and the files get the names of the wells that were read.
Nothing forces a plate past its controls.

## How a reading is found

A reading comes from the well's .csv, .tsv or .txt file, and is rounded to six places. The file is either
one number, or a table with a column named `reading` (or as `--column` says), whose last row counts. If
there's any doubt about which number is meant, the file is *unread*. An unread control holds its plate.

Below, ` / ` stands for a new line.

- **Headers.** Until the table has a row, a line that starts with a letter and names the column is another
  header, whether the name is `486` or `OD486`. So is one like `,486` or `#time,486`. If two headers have
  the name in different places, or no row follows them, the file is unread. So is one that ends by repeating
  a header of several columns. With `--column 486`, `Wavelength,486 / time,486 / 60,2` reads 2, and so does
  `time,486 / 486,2`.
- **Units.** A line above the first row is skipped if none of its cells starts with a number. Below the
  first row, such a line leaves the file unread.
- **Gaps.** A blank line between the last header and the last row leaves the file unread.
- **Footers.** Nothing may follow the table. A footer is noticed in two ways, and leaves the file unread.
  - Take each row's first cell outside the reading's column. Those cells must all have the same letters,
    in order and in any case. A number has no letters, even `6E+01`. So `0 s` goes with `60 s`, but `60`
    doesn't go with `95% CI`.
  - If a row starts with a number, the next one must too, unless the first column is the reading's. So
    `,1.2` can't follow `60,2`.

## Excluding bad wells

List them in excluded.csv, and run `rename` again whenever you add or remove a row. Rows may overlap,
and each needs a reason. `undo` never reads the file.

    plate,wells,kind,reason
    lib1,C3,liquid,no growth
    assay1,B2,reading,bubble

- `liquid` names the plate's own wells, as layout.csv does. Each is bad from before the first transfer,
  whatever it holds. A transfer from a bad well makes its target bad from then on, unless its volume
  is zero. A bad well's results are excluded.
- `reading` names the reader's positions, as the files' names do, even on a plate that was loaded
  backward. Only their results are excluded.

On a confirmed plate, an excluded result goes to `renamed/excluded/excluded@PLATE@FILE`, or to
`renamed/excluded/mixture@PLATE@FILE` if it's a mixture. One with no recorded sample keeps its name.
The listing gives the reason from the first row that applies, and `trace` ends with all of them.

An excluded control needs no file or reading, and a confirmed plate's line says how many it has.
An excluded result, and the one opposite it, say nothing for or against a turn. A plate with two or
more controls of a kind still needs two to rule one out, so excluding a sample that's opposite a
control can hold a plate. To survive losing any one control, use three of each kind, with each blank
opposite a bright control. On a plate of 96 wells:

    plate,wells,role,name
    assay1,A1:C1,blank,
    assay1,F12:H12,bright,

If you fill the controls by transfer, give each its own source well, or one bad source excludes them all.

## A plate that was read twice

It's held until you take one read away, and `undo` moves none of its files. Meanwhile, `rename` moves
each file whose label the records no longer support to `renamed/held/held@PLATE@FILE`, and leaves the
plate's other files where they are. Once one read is left, a held file is like any other result.
If two files need one held name, the command exits with 2 before it moves anything.

## One plate at a time

To file each plate as it comes off the reader, add `--plate NAME`, beside any other options:

    ./wellname preview demo --plate assay1
    ./wellname rename demo --plate assay1   # exits with 0, though assay2 would be held
    ./wellname undo demo --plate assay1

The command moves, lists and counts just that plate's results, wherever they are now, and exits with
1 only if that plate is held. Of the files that aren't results, it lists those under results/NAME/.
The name has to match exactly, even in its case. If no result is from that plate, the command exits
with 2. A mistake anywhere in the records still stops `preview` and `rename`.

If another plate's result has a label that the records don't support, as after a correction or an
exclusion, `preview` and `rename` print no listing, move nothing and exit with 2:

    wellname: renamed/variants/WT/WT@q@A02.csv has a wrong label. Run rename without --plate

That goes by the records alone, since the other plates' controls may need other options. A name in
renamed/excluded/ is a label too, but a file in results/ or renamed/held/ has none. `undo` checks no labels.

## Limits

The labels are only as good as the records, and some mistakes in those go unnoticed:

- The controls can show a reversed plate, but not a transfer that nobody wrote down.
- Ditto marks (`"`) in two successive rows make one quoted cell, so the second row is lost. Write each
  cell out.
- A transfer from a well that's still empty is refused, which catches rows that are out of order. They go
  unnoticed if layout.csv gives that well a reagent.
- On a disk that minds case, `Excluded.csv` is ignored. The name has to be `excluded.csv`.

A plate that went in backward can still be confirmed in these ways:

- A lone control, or two that fail, can mislead. A control that's mixed, or whose transfer failed, doesn't
  count as one, so a pair can become a lone control.
- If you raise `--min-ratio` past what your controls reach, the samples opposite them can be taken for them.
- A footer that looks like one more row is taken for one. A table's only row is trusted, so a footer with
  no row above it is read too. In `sample,reading / WT,OVRFLW / CV%,1.2`, the second line passes for units.
- A second header that starts with a number can be taken for a row, as in `486,nm / 486,time`.
- A point is always a decimal point, even in `12.345` between semicolons. Export readings without
  grouped thousands.
- All extensions in a plate's folder count as one read. Pictures from another read get this one's
  labels, whichever way the plate went in for them.

A result is known only by its file's name:

- A file that only looks like a result is taken for one. A whole plate's export named P1.xlsx passes for
  the well P01, and Excel's lock file `~$WT@p@A02.xlsx` passes for a second read. Another experiment's file
  that's kept under renamed/ is treated as this one's.
- A copy such as `WT@p@A02 (1).csv` is never moved, so it keeps its label even after its well is excluded.
  It's listed under "Not labeled".

The commands themselves have these limits:

- Options aren't remembered between runs, so give the same ones each time. A plate that
  `rename --min-ratio 10` held can be labeled by a later plain `rename`.
- A control that overflowed can be reported as a turn, if the samples opposite the controls look like
  controls. The plate is held, but the overflow isn't mentioned.
- Results that change during a `rename` aren't checked until the next one.
- A folder that can't be listed stops the command, even if `--plate` names another plate.

## What's proved, and what's only tested

`stet prove` proves the following for every input:

- **Regions.** A region that's accepted lists exactly the wells that its text names, on every size
  of plate. A transfer pairs the wells that have the same place in its two regions, or one well with
  all of its target, and leaves none out.
- **Records.** The samples, transfers and exclusions that are traced are exactly those that the rows
  of layout.csv, transfers.csv and excluded.csv name, leaving out the rows whose volume is zero.
- **Labels.** A well is a mixture exactly when two or more samples reached it. It's labeled as a
  variant, a blank or a bright control exactly when its one sample is that, unless it's excluded.
- **Exclusions.** A result is excluded exactly when a row lists its reading, or a well whose liquid
  reached it by any number of transfers. No excluded result is moved to the variant, control or mixture
  folders, and no other result to renamed/excluded/.
- **Renames.** A file is only moved to the label of the well that the reader saw, or else, with no
  label, to results/ or renamed/held/. Its path always keeps the plate and the reader's file name.
- **Controls.** No file is moved to a label until its plate meets the four conditions of
  [the orientation check](#the-orientation-check), and a plate that meets them isn't held for its
  controls. Every control is judged, by its own reading and the opposite well's. With two or more
  controls of a kind, the turn is still ruled out when any one of their opposite wells is ignored.
- **Backward plates.** No exclusion helps to rule out a turn. Whatever is excluded, a plate that went
  in the other way from its record is held if its real controls all meet the ratio.
- **The plan.** `rename` plans a move for each result whose label the records don't support, as after
  a correction or an exclusion, or else it moves nothing. That covers every plate, even with `--plate`.
  An extra hard link is dropped instead. It also plans to label each file of a confirmed plate that has a
  recorded sample, and to take all labels off a held plate, unless that was read twice.
- **One plate.** With `--plate`, the plan covers only that plate. No other plate's result is moved or
  loses a name, and `rename` changes nothing unless the records support all the other plates' labels.
  The option never gives a result a different label.
- **Files.** No command writes a file or asks the disk to replace one, and `preview` changes nothing.
  Apart from empty folders, a name is only removed in favor of another with the same plate and
  reader's name. That the two are one file is checked on every removal.

The rest is only tested, by `stet test --scripts`:

- **Reading the sheets.** The proofs start from the rows and cells as the program has them. They don't
  cover finding and splitting the sheets, or taking the transfers in the order of their rows. Nor do they
  cover reading a well's name, a role, a kind, a volume, or a plate's size and `loaded` column, or spelling
  a variant for a file name. Only tests show that valid records are accepted, and mistaken ones refused.
- **Reading the results.** The proofs are about the files and numbers that were found, so a misread number
  can still confirm a backward plate. They don't cover listing the results, telling which are text,
  fetching one's bytes, or finding the number among its headers and footers. Nor do they cover passing on
  `--column`, `--min-ratio` and `--min-bright`.
- **Clashes.** Tests show that the program notices a second read, a second link, a name that's too long or
  that two files need, and a file that's in the way. They also show that a right label stays on a plate
  that was read twice.
- **Carrying out the plan.** Tests show that `rename` makes all of the plan's moves, that those are what
  `preview` showed, and that `undo` restores every file.
- **The output.** All that's printed is only tested, including by `trace`. That covers which exclusions
  are given, the count of excluded controls, and the reason for a hold.
- **One plate.** Tests show that `--plate` holds the same plates as a run without it, that it leaves that
  plate's files in the same places, and that another plate's right label never stops it.
- **Faults.** Tests show that a kill, a power cut, a failing disk or a second run at the same time loses
  nothing.

src/model.tests generates experiments, with drawn layouts, transfers and exclusions and with missing
or unreadable files, and works out by itself where each file belongs. Plans are compared with it on all
seven sizes of plate. On plates of up to 24 wells, so are the real `preview`, `rename` and `undo`,
with and without `--plate`, before and after the records are corrected.
The tests that run whole commands are in src/main.tests, and by subject in src/scenes/.
