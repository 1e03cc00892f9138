#!/usr/bin/env python3
"""Follows README.md's first pattern, and checks that it goes as shown."""
import textwrap
from pathlib import Path

from session import Editor

project = Path(__file__).resolve().parent.parent
readme = (project / "README.md").read_text()


def expect_shown(text):
    assert textwrap.indent(text, "    ") in readme, text


expect_shown("tmp/main examples/scarf.knit --out tmp")
editor = Editor(project / "examples/scarf.knit", "--out", "tmp")
screen = editor.type("", until="ctrl+q quit").splitlines()
expect_shown("\n".join(line.rstrip() for line in screen[1:7]))

screen = editor.type("\x07", until="would work.").splitlines()
panel = " ".join(line.split("│")[1].strip() for line in screen if line.startswith("│"))
expect_shown(panel[: panel.index("would work.")] + "would work.")

editor.type("\x1b[A\x1b[F" + "\x1b[D" * 5 + "\x7f4", until="Adds up")
editor.type("\x05", until="Exported")
editor.type("\x11", until="Save your changes")
editor.quit("n")
expect_shown(Path("tmp/scarf-M.txt").read_text())
