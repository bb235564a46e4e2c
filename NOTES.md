# Notes

## Open questions about the spec
- **Is a mixed well's file renamed?** The spec says both that every renamed file traces to exactly
  one sample and that mixed wells are labeled. Here a mixture is labeled `mixture` in a folder of
  its own, and never gets a variant's name.
- **What is one original sample?** Here it's one starting well. Two wells of the same variant that
  are pooled make a mixture, and so do a sample and a control. Reagents don't count.
- **What do the reader's files look like?** No instrument is named. Here each plate has a folder
  with a file for each well, such as `A01.csv`, and a control's reading comes from that file.
- **How far apart must blank and bright be?** No figure is given. The default is a factor of 3.
- **What ends a review?** Here only better evidence or corrected records do. Nothing forces a plate
  past its controls.

## Rules that must always hold
1. A file that bears a variant's name came from exactly one original sample, of that variant.
2. A well that more than one sample went into is labeled as a mixture.
3. No file is labeled unless its plate's controls confirm which way the plate was loaded.
4. I can always get back a file's original plate and position, even without the records.
5. No result is lost, overwritten or altered, even if the command is cut off halfway.
6. A preview changes nothing, and a rename does what the preview showed.
