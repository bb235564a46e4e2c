// The reader's files, in which no header, footer or other column may be taken for a reading.
import server/scenarios { CommandResult, run_command, write_file }
import ./experiments { facing_layout, with_experiment }
import ./helpers { expect_held, no_transfers, result_paths, unread, with_records, write_read }

fn with_facing_controls(scene: fn()) {
  with_records("plate,wells\np,6\n", facing_layout, no_transfers, scene)
}

// What that plate's three columns read, if it went in forward and if it went in backward.
const forward_values: [Str] = ["0.01", "0.5", "2"]
const backward_values: [Str] = ["2", "0.5", "0.01"]

// In `form`, OTHER stands for a number that would confirm the plate as forward.
fn write_exports(values: [Str], form: Str) {
  for row in ["A", "B"] {
    for column, other in ["1.2", "4", "35"] {
      well = "{row}0{column + 1}"
      contents = form.replace("WELL", well).replace("VALUE", values[column]).replace("OTHER", other)
      write_file("run/results/p/{well}.csv", contents)
    }
  }
}

fn expect_confirmed(options: Str = "") {
  renamed = run_command("rename run {options}")
  expect renamed.exit_code == 0
  expect renamed.stdout.ends_with("loaded forward\n\n6 files renamed, 0 plates held.\n")
  expect result_paths().has("renamed/variants/WT/WT@p@A02.csv")
}

test "another number in the files doesn't confirm a reversed plate" with scenarios {
  // The other number is the well's place in the reader's order, whichever way the plate went in.
  form = each(
    "Reading,1\nnumber,reading\nPLACE,VALUE\n",
    "Reading,reading\nPLACE,VALUE\n",
    "time,reading\n60,VALUE\n\nWell number,PLACE\n",
    "time,reading\n60,VALUE\nWell number,PLACE\n",
    "time,reading\n60,VALUE\ntime,number\n60,PLACE\n",
  )
  wells = ["A01", "A02", "A03", "B01", "B02", "B03"]
  with_experiment(() => {
    for place, value in ["0.04", "0.06", "0.3", "0.7", "1.2", "0.05"] {
      contents = form.replace("PLACE", "{place}").replace("VALUE", value)
      write_file("run/results/assay/{wells[place]}.csv", contents)
    }

    expect_held("assay", unread("A01"))
  })
}

test "a footer doesn't confirm a backward plate" with scenarios {
  form = each(
    "well,reading\nWELL,VALUE\nCV%,OTHER\n",
    "time,reading\n60,VALUE\n95% CI,OTHER\n",
    "well,time,reading\nWELL,0,0\nWELL,60,VALUE\nCV%,,OTHER\n",
    "reading,time\nVALUE,60\nOTHER,CV%\n",
    "well,reading\nWELL,VALUE\nwell,600\nWELL,OTHER\n",
  )
  with_facing_controls(() => {
    write_exports(backward_values, form)
    expect_held("p", unread("A01"))
  })
}

test "a time with a unit or an exponent is no footer" with scenarios {
  form = each("time,reading\n0 s,0\n60 s,VALUE\n", "time,reading\ns,AU\n0,0\n6E+01,VALUE\n")
  with_facing_controls(() => {
    write_exports(forward_values, form)
    expect_confirmed()
  })
}

test "a column may be named by its wavelength" with scenarios {
  form = each("Wavelength,486\ntime,486\n60,VALUE\n", "time,486\n486,VALUE\n")
  with_facing_controls(() => {
    write_exports(forward_values, form)
    expect_confirmed("--column 486")
  })
}

test "a preamble that lists the wavelengths in another order confirms no plate" with scenarios {
  name = each("486", "OD486")
  with_facing_controls(() => {
    write_exports(backward_values, "Wavelengths,{name},390\nwell,390,{name}\nWELL,OTHER,VALUE\n")
    expect_held("p", unread("A01"), "--column {name}")

    // Here the rows have the header's letters, so they aren't taken for its footer.
    write_exports(backward_values, "Wavelengths,{name},390\nread,390,{name}\nread 1,OTHER,VALUE\n")
    expect_held("p", unread("A01"), "--column {name}")
  })
}

test "a file that's cut off after its header doesn't read its wavelength" with scenarios {
  with_facing_controls(() => {
    write_exports(backward_values, "Wavelength,486\ntime,486\n60,VALUE\n")
    for well in ["A03", "B03"] {
      write_file("run/results/p/{well}.csv", "Wavelength,486\ntime,486\n")
    }

    expect_held("p", unread("A03"), "--column 486")
  })
}

test "a table is read only if its rows run unbroken to the end of the file" with scenarios {
  exports = [
    ("p", "Reader 2\n\ntime;486\ns;AU\n0;OVRFLW\n60;1,25\n"),
    ("q", "time,486\n60,2\n,1.2\n"),
    ("r", "well,486\nA01,OVRFLW\nCV%,1.2\n"),
    ("s", "390,486\n0.1,2\n390,486\n"),
    ("t", "486\n"),
    ("u", "Wavelength,486\n#time,486\n"),
    ("v", "time,486\n60,2\n\n120,3\n"),
  ]
  var sizes = "plate,wells\n", contents = "plate,wells,role,name\n"
  for (name, _) in exports {
    sizes += "{name},6\n"
    contents += "{name},A1,bright,\n{name},B3,blank,\n"
  }

  with_records(sizes, contents, no_transfers, () => {
    for (name, export) in exports {
      write_file("run/results/{name}/A01.csv", export)
      write_read(name, "B03=0.05")
    }

    expect run_command("preview run --column 486") == CommandResult {
      exit_code: 1,
      stdout: """
        renamed/controls/
          bright@p@A01.csv <- results/p/A01.csv (from p A01)
          blank@p@B03.csv <- results/p/B03.csv (from p B03)

        Plates:
          p: confirmed as loaded forward
          q: HELD FOR REVIEW. There's no clear reading for the control at A01.
          r: HELD FOR REVIEW. There's no clear reading for the control at A01.
          s: HELD FOR REVIEW. There's no clear reading for the control at A01.
          t: HELD FOR REVIEW. There's no clear reading for the control at A01.
          u: HELD FOR REVIEW. There's no clear reading for the control at A01.
          v: HELD FOR REVIEW. There's no clear reading for the control at A01.

        2 files to rename, 6 plates held. Nothing was changed.

        """,
    }
  })
}
