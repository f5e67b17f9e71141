# Lets a script run commands just as README.md prints them.
import os
import pathlib
import re

from program import PROGRAM, enter_new_folder

README = (pathlib.Path(__file__).resolve().parent.parent / "README.md").read_text(encoding="utf-8")


# Returns the indented blocks between this heading and the next.
def blocks_under(heading):
    section = README.split(f"\n{heading}\n")[1].split("\n#")[0]
    return re.findall(r"(?<=\n\n)(?:    .*\n)+", section)


# The commands call the program as tmp/main.
def enter_new_project():
    enter_new_folder()
    os.mkdir("tmp")
    os.symlink(PROGRAM, "tmp/main")
