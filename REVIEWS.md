# Reviews

## 2027-01-08, at c516560

One bug was found. It's older than `--plate`, in which none was.

### What was tried, on the built program
- 3,000 runs of `rename` or `undo`, each after a `preview`, with and without `--plate`, against a model
  written for this review. Between them came exclusions, zero volumes, mixtures, second reads, and
  corrections to `loaded` and to a variant's case. Every file's place and every exit code agreed.
- Odd sheets (separators, line ends, encodings, quotes, repeated columns, 25 volumes), odd file names,
  the options' edges, results that were cut short, links, named pipes, and one experiment inside another.
- 40 plates of 1536 wells: 0.5 s to preview, about 15 s to rename or undo, and under 2 s for one plate.
  Five renames at once, and eleven kills between moves, lost nothing.
- Not tried: a disk that ignores case, a network disk, a full disk, and files without permission.

### Bug: a footer is taken for the reading, and confirms a backward plate
transfers.csv has only its header. The other records are:

    plates.csv     layout.csv
    plate,wells    plate,wells,role,name
    p,6            p,A1:B1,blank,
                   p,A3:B3,bright,
                   p,A2,variant,WT
                   p,B2,variant,K9R

The plate went in backward, and all its controls worked. In results/p/ are these three files, and
B01.csv to B03.csv, which are the same with B for A:

    A01.csv         A02.csv         A03.csv
    well,reading    well,reading    well,reading
    A01,2           A02,0.5         A03,0.01
    CV%,1.2         CV%,4           CV%,35

**The right answer:** `rename` holds the plate, moves nothing and exits with 1. README.md allows nothing
after the table, and NOTES.md says what happens if there is: "With a footer, a second table, … the file
counts as unread." It is held without the last lines, and also if the tables start `time,reading` and `60,…`.

**What it did:** it printed `p: confirmed as loaded forward`, renamed all 6 files and exited with 0.
K9R's result is now `renamed/variants/WT/WT@p@A02.csv`, and WT's bears K9R's name.

The same happens with the footer `95% CI,1.2` under `time,reading` and `60,2`. It also happens on
README.md's 96-well layout with three controls of each kind, where a plate that went in forward is
called "turned 180 degrees". There, these files do it too (`/` is a new line):
- `well,time,reading / A01,0,0 / A01,60,2 / CV%,,1.2`
- `reading,time / 2,60 / 1.2,CV%`
- a second table whose header has a number: `well,reading / A01,2 / well,600 / A01,1.2`

NOTES.md once said, in an open question, that a footer that looks like one more row is taken for one.
That went when the question was settled (3db2312), and no page gives it as a limit now.

### For the owner to decide
Each was seen, and none breaks a written rule. Unless it says otherwise, the exit code was 0, with no warning.

1. **Should `--plate` warn of other plates' wrong names?** Rename p and q, exclude a library well that fed
   both, and run `rename --plate p`. q's bad result stays in `renamed/variants/WT/`. README.md says so,
   but someone who always uses the option is never told by the program.
2. **Should a near miss in a name be refused?** With the header `Volume (µl)`, a transfer of 0 counts,
   and the empty well gets a variant's name. `Excluded.csv` is ignored on a disk that minds case.
3. **Should a higher `--min-ratio` be able to let a plate through?** A backward plate's real controls read
   0.1 and 0.5, and the samples opposite them 0.1 and 1.5. It's held at 3, and confirmed as forward at 10.
   Putting blanks opposite bright controls avoids this.
4. **Should a mixed control lower the evidence that's needed?** On that plate, with one real bright control
   dead, it's held. Record a transfer that mixes the other, and it's confirmed as forward. An excluded
   control never lowers the number.
5. **Should a cell be allowed to span lines?** Two rows in succession with a typed ditto mark (`"`) for their
   volume or reason are read as one. The second row is lost, so a mixture or an excluded result got a
   variant's name.
6. **Should files that only look like results be taken for them?**
   - A whole plate's export, results/P1/P1.xlsx, gets the variant of well P01 on a plate of 384.
   - Another experiment's `K9R@p@A03.csv`, kept under renamed/last-year/, is relabeled as this plate p's
     A03, if that has no file.
   - Excel's lock file `~$WT@p@A02.xlsx` counts as a second read (exit 1). It's moved to renamed/held/,
     where it holds the plate and stops its `undo` until it's deleted by hand.
7. **Should `rename` notice results that change while it runs?** A backward read that overwrote a plate's
   files after the check, while other plates were being moved, was labeled. The next `rename` held it.
8. **The limits that README.md gives are as it says.** Two dead controls confirmed a backward plate, and
   so did `12.345` for 12345. `A02.2.csv` beside `A02.csv` is labeled as part of the same read.
