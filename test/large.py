#!/usr/bin/env python3
"""Edits and exports a pattern far longer than a real one: 2,000 rows in 12 sizes."""
import time
from pathlib import Path

from session import Editor

sizes = range(12)
lines = [
    "Sizes: " + ", ".join(f"Z{size}" for size in sizes),
    "Cast on [" + ", ".join(str(100 + 2 * size) for size in sizes) + "]",
]
for row in range(1, 2000, 2):
    edge = "[" + ", ".join(str(2 * size + 1) for size in sizes) + "]"
    lines.append(f"Row {row}: k{edge}, m1, (yo, k2tog) to last 3, m1, k3")
    lines.append(f"Row {row + 1}: purl")
lines.append("Repeat rows 1-2000 1000000000 more times")
Path("shawl.knit").write_text("\n".join(lines))

editor = Editor("shawl.knit")
editor.type("", until="Adds up")
started = time.monotonic()
editor.type("\x1b[1;5F\r#", until="not saved")
editor.type("\x13", until="Saved")
print(f"two edits and a save took {time.monotonic() - started:.2f} s")
editor.type("\x05", until="Exported")
editor.quit()

for size in sizes:
    last_count = 100 + 2 * size + 2000 * 1000000001
    export = Path(f"shawl-Z{size}.txt").read_text()
    assert f"({last_count} sts)" in export

    # Every pass is wider than the last, so no row has one number of times.
    assert export.count("(yo, k2tog) to last 3 sts") == 1000
