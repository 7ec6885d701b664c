#!/usr/bin/env python3
"""Fails if the server has an export that src/privacy.stet doesn't call.

A proof can't range over exports, so without this a new one would be left out of it unnoticed.
"""
import re
import sys
from pathlib import Path

SOURCE = Path(__file__).resolve().parent.parent / "src"

# The exports in these files are about accounts. Without a Viewer, they can't read a thread or an
# answer, so a file only gets off while it has none.
ACCOUNT_FILES = {"account", "people", "reset"}


def code_of(path):
    return re.sub(r"//.*", "", path.read_text())


def main():
    proofs, exports = code_of(SOURCE / "privacy.stet"), []
    for path in sorted(SOURCE.rglob("*.stet")):
        code = code_of(path)
        if path.stem not in ACCOUNT_FILES or re.search(r"\bViewer\b", code):
            names = re.findall(r"^export (?:query|mutation) (\w+)", code, re.M)
            exports += [f"{path.stem}.{name}" for name in names]

    assert "results.enter" in exports, "the exports weren't found"
    missing = [name for name in exports if not re.search(rf"\b{re.escape(name)}\(", proofs)]
    if missing:
        sys.exit(f"Add {', '.join(missing)} to the proofs in src/privacy.stet.")


main()
