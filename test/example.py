#!/usr/bin/env python3
# Runs README.md's example. Its blocks take turns: some commands, and then what they print.
import textwrap

from program import shell
from readme import blocks_under, enter_new_project

enter_new_project()
blocks = blocks_under("## An example")
assert blocks and len(blocks) % 2 == 0
for commands, printed in zip(blocks[::2], blocks[1::2]):
    exit_code, output, errors = shell(f"set -e\n{commands}")
    assert (exit_code, (output + errors).decode()) == (0, textwrap.dedent(printed)), commands
