#!/bin/sh
# Takes the built program, $PROGRAM, through the example on a real disk. It runs in an empty folder.
set -eu

example=$(dirname "$0")/../example

# Runs the program, saves what it prints in the files out and err, and checks its exit code.
expect_exit() {
  expected_code=$1
  shift
  code=0
  "$PROGRAM" "$@" > out 2> err || code=$?
  if [ "$code" != "$expected_code" ]; then
    echo "$*: expected exit code $expected_code, but got $code: $(cat err)"
    exit 1
  fi
}

expect_text() {
  grep -qF -- "$2" "$1" || { echo "expected '$2' in $1, but got: $(cat "$1")"; exit 1; }
}

expect_exit 0 --help
expect_text out usage

cp -R "$example" demo
expect_exit 1 preview demo
expect_text out 'assay2: HELD FOR REVIEW. Its controls show it turned 180 degrees'
diff -r "$example" demo

expect_exit 1 rename demo
expect_text out '24 files renamed, 1 plate held.'
cmp "$example/results/assay1/C01.csv" demo/renamed/variants/A12V/A12V@assay1@C01.csv
cmp "$example/results/assay1/D06.csv" demo/renamed/mixtures/mixture@assay1@D06.csv
diff -r "$example/results/assay2" demo/results/assay2

sed 's/^assay2,24,$/assay2,24,backward/' "$example/plates.csv" > demo/plates.csv
expect_exit 0 rename demo
cmp "$example/results/assay2/B06.csv" demo/renamed/variants/A12V/A12V@assay2@B06.csv

# A rename that was cut off on a network disk leaves two links to one file.
ln demo/renamed/variants/A12V/A12V@assay1@C01.csv demo/results/assay1/C01.csv
expect_exit 0 preview demo
expect_text out 'the same file as results/assay1/C01.csv'

# Work on another plate neither lists that link nor drops it.
for command in rename undo; do
  expect_exit 0 $command demo --plate assay2
  if grep assay1 out; then exit 1; fi
  test -e demo/renamed/variants/A12V/A12V@assay1@C01.csv
done

# But it stops at a link that has a wrong label.
ln demo/results/assay1/C01.csv demo/renamed/mixtures/mixture@assay1@C01.csv
expect_exit 2 rename demo --plate assay2
expect_text err 'renamed/mixtures/mixture@assay1@C01.csv has a wrong label'

expect_exit 0 undo demo
diff -r "$example/results" demo/results
test ! -e demo/renamed

# A symbolic link is neither followed nor moved. This one isn't a control, so nothing is held.
rm demo/results/assay1/A05.csv
ln -s A06.csv demo/results/assay1/A05.csv
expect_exit 0 rename demo
expect_text out "results/assay1/A05.csv (not a plate's result file)"
test -L demo/results/assay1/A05.csv

# A link that has taken a result's original name stops undo before it moves anything.
ln -s nowhere demo/results/assay1/C01.csv
expect_exit 2 undo demo
expect_text err 'results/assay1/C01.csv is in the way'
test ! -e demo/results/assay1/A01.csv

# A move to the held folder that was cut off leaves two links as well, beside a second read.
cp -R "$example" twice
expect_exit 1 rename twice
echo 0.9 > twice/results/assay1/C01.csv
echo lib1,A3,assay1,C1 >> twice/transfers.csv
mkdir twice/renamed/held
ln twice/renamed/variants/A12V/A12V@assay1@C01.csv twice/renamed/held/held@assay1@C01.csv
expect_exit 1 rename twice
cmp "$example/results/assay1/C01.csv" twice/renamed/held/held@assay1@C01.csv
test ! -e twice/renamed/variants/A12V/A12V@assay1@C01.csv
expect_text twice/results/assay1/C01.csv 0.9
