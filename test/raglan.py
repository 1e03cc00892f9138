#!/usr/bin/env python3
"""Types in a 400-round raglan in nine sizes, and then in a line at every limit for markers."""
import time
from pathlib import Path

from session import Editor

sizes = range(9)
names = "Sizes: " + ", ".join(f"Z{size}" for size in sizes)


def graded(first, step):
    return "[" + ", ".join(str(first + step * size) for size in sizes) + "]"


def type_and_export(name, lines, shown):
    """Types a note after the last line, waiting for each key to show."""
    Path(f"{name}.knit").write_text("\n".join([names, *lines]))
    editor = Editor(f"{name}.knit")
    editor.type("", until="Adds up")
    editor.type("\x1b[1;5F", until=shown)
    note, started = "#abcdefghi", time.monotonic()
    for typed, key in enumerate(note, 1):
        editor.type(key, until=note[:typed])
    print(f"a key in the {name} took {(time.monotonic() - started) / len(note):.3f} s")
    editor.type("\x05", until="Exported")
    editor.type("\x13", until="Saved")
    editor.quit()


body, sleeve = graded(30, 2), graded(10, 2)
raglan = [f"Cast on {graded(80, 8)}", f"Setup rnd: k{body}, pm, k{sleeve}, pm, k{body}, pm, k to end"]
for number in range(1, 400, 2):
    raglan.append(
        f"Rnd {number}: (k1, m1l, k to 1 st before m, m1r, k1, sm) 3 times, k1, m1l, k to last st, m1r, k1"
    )
    raglan.append(f"Rnd {number + 1}: (k1, p1) to end")
type_and_export("raglan", raglan, "430 | 410")
assert "Rnd 400: (k1, p1) 872 times (1744 sts)" in Path("raglan-Z8.txt").read_text()

blanket = [
    "Cast on 5000",
    "Rnd 1: (k25, pm) to end",
    "Rnd 2: (k1, yo, (k1, p1) to 2 sts before m, k2tog, sm) 200 times",
    "Repeat rnd 2, 1000 more times",
]
type_and_export("blanket", blanket, "Stays at 5000 sts. Sections: 25 | 25")
assert "Rnd 1: (k25, pm) 200 times (5000 sts)" in Path("blanket-Z8.txt").read_text()
