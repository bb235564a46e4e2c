# Reviews

The three bugs below have since been fixed. So have the first review's question 1, and the header
`Volume (µl)` in its question 2. The owner chose to leave what the other questions describe.

## 2027-01-08, at c516560

One bug was found. It's older than `--plate`, in which none was.

### What was tried, on the built program
- 3,000 runs of `rename` or `undo`, each after a `preview`, with and without `--plate`, against a model
  written for this review. Between them came exclusions, zero volumes, mixtures, second reads, and
  corrections to `loaded` and to a variant's case. Every file's place and every exit code agreed.
- Odd sheets (separators, line ends, encodings, quotes, repeated columns, 25 volumes), odd file names,
  the options' edges, results that were cut short, links, named pipes, and one experiment inside another.
- 40 plates of 1536 wells: 0.5 s to preview, about 15 s to rename or undo, and under 2 s for one plate.
  Five renames at once, and eleven kills between moves, lost nothing.
- Not tried: a disk that ignores case, a network disk, a full disk, and files without permission.

### Bug: a footer is taken for the reading, and confirms a backward plate
transfers.csv has only its header. The other records are:

    plates.csv     layout.csv
    plate,wells    plate,wells,role,name
    p,6            p,A1:B1,blank,
                   p,A3:B3,bright,
                   p,A2,variant,WT
                   p,B2,variant,K9R

The plate went in backward, and all its controls worked. In results/p/ are these three files, and
B01.csv to B03.csv, which are the same with B for A:

    A01.csv         A02.csv         A03.csv
    well,reading    well,reading    well,reading
    A01,2           A02,0.5         A03,0.01
    CV%,1.2         CV%,4           CV%,35

**The right answer:** `rename` holds the plate, moves nothing and exits with 1. README.md allows nothing
after the table, and NOTES.md says what happens if there is: "With a footer, a second table, … the file
counts as unread." It is held without the last lines, and also if the tables start `time,reading` and `60,…`.

**What it did:** it printed `p: confirmed as loaded forward`, renamed all 6 files and exited with 0.
K9R's result is now `renamed/variants/WT/WT@p@A02.csv`, and WT's bears K9R's name.

The same happens with the footer `95% CI,1.2` under `time,reading` and `60,2`. It also happens on
README.md's 96-well layout with three controls of each kind, where a plate that went in forward is
called "turned 180 degrees". There, these files do it too (`/` is a new line):
- `well,time,reading / A01,0,0 / A01,60,2 / CV%,,1.2`
- `reading,time / 2,60 / 1.2,CV%`
- a second table whose header has a number: `well,reading / A01,2 / well,600 / A01,1.2`

NOTES.md once said, in an open question, that a footer that looks like one more row is taken for one.
That went when the question was settled (3db2312), and no page gives it as a limit now.

### For the owner to decide
Each was seen, and none breaks a written rule. Unless it says otherwise, the exit code was 0, with no warning.

1. **Should `--plate` warn of other plates' wrong names?** Rename p and q, exclude a library well that fed
   both, and run `rename --plate p`. q's bad result stays in `renamed/variants/WT/`. README.md says so,
   but someone who always uses the option is never told by the program.
2. **Should a near miss in a name be refused?** With the header `Volume (µl)`, a transfer of 0 counts,
   and the empty well gets a variant's name. `Excluded.csv` is ignored on a disk that minds case.
3. **Should a higher `--min-ratio` be able to let a plate through?** A backward plate's real controls read
   0.1 and 0.5, and the samples opposite them 0.1 and 1.5. It's held at 3, and confirmed as forward at 10.
   Putting blanks opposite bright controls avoids this.
4. **Should a mixed control lower the evidence that's needed?** On that plate, with one real bright control
   dead, it's held. Record a transfer that mixes the other, and it's confirmed as forward. An excluded
   control never lowers the number.
5. **Should a cell be allowed to span lines?** Two rows in succession with a typed ditto mark (`"`) for their
   volume or reason are read as one. The second row is lost, so a mixture or an excluded result got a
   variant's name.
6. **Should files that only look like results be taken for them?**
   - A whole plate's export, results/P1/P1.xlsx, gets the variant of well P01 on a plate of 384.
   - Another experiment's `K9R@p@A03.csv`, kept under renamed/last-year/, is relabeled as this plate p's
     A03, if that has no file.
   - Excel's lock file `~$WT@p@A02.xlsx` counts as a second read (exit 1). It's moved to renamed/held/,
     where it holds the plate and stops its `undo` until it's deleted by hand.
7. **Should `rename` notice results that change while it runs?** A backward read that overwrote a plate's
   files after the check, while other plates were being moved, was labeled. The next `rename` held it.
8. **The limits that README.md gives are as it says.** Two dead controls confirmed a backward plate, and
   so did `12.345` for 12345. `A02.2.csv` beside `A02.csv` is labeled as part of the same read.

## 2027-01-08, at 25314bb

A second review of the same code, which looked where the first didn't. It found two bugs, of which the
second is small. The footer bug above is still open.

### What was tried, on the built program
- 3,000 runs of `trace`, on plates interleaved from 96 to 384 to 1536 wells and back, and 3,000 verdicts
  with readings at and a millionth from each limit. All agreed with models written for this review.
- Readers' exports: columns named by wavelength, preambles, units, quotes, and files with only a header.
- 574 runs of `rename` or `undo` in which strace made the disk seem full from one call on, about half of
  them renaming by links, as on a network disk. The next run always put every file right.
- Files and folders without permission, a full output, and `--plate` while another plate is being written.
- 10 plates of 1536 controls, a pool of 153,600 samples, and results of 2 million rows: each under 2 s
  to preview.
- Not tried: a real network disk, and a disk that ignores case.

### Bug 1: with a column named by its wavelength, a wrong number confirms a backward plate
The records are those of the footer bug. The plate went in backward, and all its controls worked. The
product is read at 486 nm, and the substrate, which the enzyme uses up, at 390. In results/p/ are these
files, and B01.csv to B03.csv, which are the same with B for A:

    A01.csv                A02.csv                A03.csv
    Wavelengths,486,390    Wavelengths,486,390    Wavelengths,486,390
    well,390,486           well,390,486           well,390,486
    A01,0.1,2              A02,0.9,0.5            A03,1.2,0.01

**The right answer:** `rename --column 486` holds the plate and exits with 1. NOTES.md says that with
"the column's name over two different columns, the file counts as unread", and the table's own 486 column
shows a turn. It is held without the first lines, and also if the names are `OD486` and `OD390`.

**What it did:** it went by the 390 column, printed `p: confirmed as loaded forward`, renamed all 6 files
and exited with 0. K9R's result is now `renamed/variants/WT/WT@p@A02.csv`. It also happens on README.md's
96-well layout with three controls of each kind. A plate that went in forward is called "turned 180 degrees".

A file with no reading at all does it too. Give A01.csv and B01.csv the lines
`Wavelength,486 / time,486 / 60,2`, and cut A03.csv and B03.csv off after `time,486`. Those two controls
should be unread, and the plate held. They "read 486", and the backward plate is confirmed.

This is akin to the footer bug's last case, but here each file has one table, and nothing follows it.

### Bug 2: a volume of `0EU` is a transfer
Take WT's row out of that layout.csv. Each result is one number: 0.01 in column 1, 0.5 in 2, and 2 in 3.
transfers.csv is:

    from_plate,from_wells,to_plate,to_wells,volume
    p,B2,p,A2,0EU

**The right answer:** the row moves nothing, and A02.csv keeps its name, as with `0 EU` or `0U`. NOTES.md
says that a zero's unit "is any one word that starts with a letter and has no digits".

**What it did:** `rename` moved the empty well's result to `renamed/variants/K9R/K9R@p@A02.csv`, and exited
with 0. `0eq` is a transfer too. Few labs would log such a unit.

### For the owner to decide
Each was seen, and none breaks a written rule.

1. **Should rows that are out of order be noticed when the source has a reagent?** List `m A1 -> p A2`
   ahead of `lib A1 -> m A1`, and the records are refused. Add m's medium to layout.csv as a reagent, and
   they're accepted. The mixture in p A2 then gets a variant's name, with no warning and exit code 0.
2. **Should an experiment remember its options?** A plate that `rename --min-ratio 10` held is labeled
   by a later plain `rename`, with exit code 0. Leaving out `--column OD405` takes every plate's labels off.
3. **Should an unread control be named ahead of a turn?** A forward plate with one bright control at
   `OVRFLW`, whose other controls fit and whose opposite samples look like controls, is called "turned
   180 degrees". The overflow isn't mentioned. Recording it as `backward` left it held.
4. **Should another plate's folder be able to stop `--plate`?** If results/q/ can't be listed, `preview`,
   `rename` and `undo` exit with 2 even with `--plate p`. If it's read-only, a plain `preview` exits with 0,
   and `rename` then moves p's files and exits with 2, without listing them.
5. **Should a copy of an excluded result stay among the good ones?** `WT@p@A02 (1).csv` stays in
   renamed/variants/WT/ after A2 is excluded. It's listed under "Not labeled", and the exit code is 0.
