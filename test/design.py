#!/usr/bin/env python3
"""Types a pattern into the built program, mends a size, saves, exports, and loses the terminal."""
import tempfile
from pathlib import Path

from session import Editor

# The pattern, the exports and the working folder are three different places.
with tempfile.TemporaryDirectory() as elsewhere:
    pattern, out = Path(elsewhere, "cowl.knit"), Path(elsewhere, "sizes")
    editor = Editor(pattern, "--out", out)
    editor.type("", until="No rows yet")
    editor.type("Sizes: S (M)\rCast on 40 (45)\rk2, (yo, k2tog) to last 2, k2", until="44 or 46")
    editor.type("\x05", until="Not exported: M (line 3)")
    small = (out / "cowl-S.txt").read_text()

    editor.type("\x1b[A\x1b[D\x7f6", until="Adds up")
    editor.type("\x05", until="cowl-M.txt")
    editor.type("\x13", until="Saved")
    editor.quit()
    assert pattern.read_text() == "Sizes: S (M)\nCast on 40 (46)\nk2, (yo, k2tog) to last 2, k2"
    assert (out / "cowl-S.txt").read_text() == small
    assert "k2, (yo, k2tog) 21 times, k2 (46 sts)" in (out / "cowl-M.txt").read_text()

    editor = Editor(pattern)
    editor.type("", until="Adds up")
    editor.type("#", until="not saved")
    editor.hang_up()
    assert Path("cowl.knit.unsaved").read_text() == "#" + pattern.read_text()

    # Opening makes no folder, even above the export folder, where it couldn't remove one.
    for new in ["new", "new/sizes", f"{elsewhere}/new/", f"{elsewhere}/new/sizes"]:
        editor = Editor(pattern, "--out", new)
        editor.type("", until="f1 help")
        editor.quit()
        assert not Path("new").exists() and not Path(elsewhere, "new").exists()

    Path("notes").touch()
    editor = Editor(pattern, "--out", "notes")
    editor.type("", until="unsaved changes can't be rescued to notes")
    editor.type("#\x13", until="Saved")
    editor.quit()
