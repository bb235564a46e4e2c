#!/usr/bin/env python3
"""Renames and restores a screen of 1536-well plates, each interleaved from sixteen of 96 wells."""
import os
import socket
import subprocess
import sys
from pathlib import Path

PLATE_COUNT = int(sys.argv[1]) if len(sys.argv) > 1 else 2
CORNERS = {"A1": (0, 0), "A2": (0, 1), "B1": (1, 0), "B2": (1, 1)}
ROWS = [chr(65 + row) if row < 26 else "A" + chr(39 + row) for row in range(32)]

plates = ["plate,wells,loaded"]
layout = ["plate,wells,role,name"]
transfers = ["from_plate,from_wells,to_plate,to_wells"]
excluded = ["plate,wells,kind,reason"]
original, renamed = {}, {}


def add_source(source, assay, is_backward, row_offset, column_offset):
    plates.append(f"{source},96,")
    excluded.append(f"{source},D1:D12,liquid,dried out")
    for row in range(8):
        for column in range(12):
            variant = f"{source}-{row}-{column}"
            role, prefix, value = {
                (0, 0): ("blank", "controls/blank", 50),
                (1, 0): ("bright", "controls/bright", 9000),
            }.get((row, column), ("variant", f"variants/{variant}/{variant}", 700))
            layout.append(f"{source},{ROWS[row]}{column + 1},{role},{variant}")
            if ROWS[row] == "D":
                prefix = "excluded/excluded"
            y, x = 4 * row + row_offset, 4 * column + column_offset
            if is_backward:
                y, x = 31 - y, 47 - x
            name = f"{ROWS[y]}{x + 1:02}.csv"
            contents = f"liquid,reading\n{variant},{value}\n"
            original[f"results/{assay}/{name}"] = contents
            renamed[f"renamed/{prefix}@{assay}@{name}"] = contents


for number in range(PLATE_COUNT):
    assay, is_backward = f"assay{number}", number % 2 == 1
    plates.append(f"{assay},1536,{'backward' if is_backward else 'forward'}")
    for outer, (outer_row, outer_column) in CORNERS.items():
        middle = f"p{number}{outer}"
        plates.append(f"{middle},384,")
        for inner, (inner_row, inner_column) in CORNERS.items():
            add_source(middle + inner, assay, is_backward,
                       2 * inner_row + outer_row, 2 * inner_column + outer_column)
            transfers.append(f"{middle}{inner},all,{middle},quadrant {inner}")
        transfers.append(f"{middle},all,{assay},quadrant {outer}")

run = Path("run")
for path, contents in original.items():
    (run / path).parent.mkdir(parents=True, exist_ok=True)
    (run / path).write_text(contents)
for name, lines in [("plates", plates), ("layout", layout), ("transfers", transfers),
                    ("excluded", excluded)]:
    (run / f"{name}.csv").write_text("\n".join(lines) + "\n")

first_renamed = {path: contents for path, contents in (original | renamed).items()
                 if "@assay0@" in path or (path in original and "/assay0/" not in path)}
for command, expected in [("rename --plate assay0", first_renamed),
                          ("undo --plate assay0", original),
                          ("preview", original), ("rename", renamed), ("undo", original)]:
    subprocess.run([os.environ["PROGRAM"], *command.split(), run], check=True,
                   stdout=subprocess.DEVNULL)
    found = {str(path.relative_to(run)): path.read_text() for path in run.glob("*/**/*.csv")}
    assert found == expected, f"the wrong files are there after {command}"

# A command that's waiting to print, as it would for a pager, holds up no other. The program widens a
# pipe until this report fits, so a socket stands in for one.
for command in ["preview", "rename"]:
    pager, output = socket.socketpair()
    output.setsockopt(socket.SOL_SOCKET, socket.SO_SNDBUF, 4096)
    with subprocess.Popen([os.environ["PROGRAM"], command, run], stdout=output) as paged, pager:
        output.close()
        pager.recv(1)
        subprocess.run([os.environ["PROGRAM"], "undo", run], check=True, timeout=45,
                       stdout=subprocess.DEVNULL)
        assert paged.poll() is None, f"{command} didn't have to wait"
        while pager.recv(65536):
            pass
    assert paged.returncode == 0
