#!/usr/bin/env python3
# Runs README.md's own examples in a user's program: the first, which has to print what's shown, and
# the one for a length that comes from outside. To `new`, a failed check looks like an axis that's
# meant not to wrap, so only the code that users copy can refuse a bad length.
import re
import subprocess
import sys
import tempfile
from pathlib import Path

PACKAGE = Path.cwd()
failures = []

# This goes beside the example of a length, and has Stet choose the widths.
ANY_WIDTH = """\
test "a width is refused, or x wraps at just that width" (width: Int) {
  if width < 1 {
    expect make_sky(width) fails BadWidth { .. }
  } else {
    expect make_sky(width).wrap(Point { x: -1, y: -1 }) == Point { x: width - 1, y: -1 }
  }
}
"""


def stet(project, *args):
    run = subprocess.run(["stet", *args], cwd=project, capture_output=True, text=True)
    if run.returncode != 0:
        failures.append(f"stet {args[0]} failed: {run.stdout}{run.stderr}")
    return run.returncode == 0


def check_widths(program):
    for width, due in [
        ("100", (0, "wren is -3, 4 away\n", "")),
        ("1", (0, "wren is 0, 4 away\n", "")),
        ("0", (1, "", "a world can't be 0 wide\n")),
        ("-100", (1, "", "a world can't be -100 wide\n")),
        ("wide", (1, "", "give the world's width as a number\n")),
    ]:
        run = subprocess.run([program, width], capture_output=True, text=True)
        ending = (run.returncode, run.stdout, run.stderr)
        if ending != due:
            failures.append(f"with a width of {width}, the example gave {ending}, and not {due}")


def blocks(language):
    return re.findall(rf"```{language}\n(.*?)```", Path("README.md").read_text(), re.DOTALL)


def build(project, example):
    (project / "src/main.stet").write_text(example)
    return stet(project, "build", "src/main.stet", "--dev", "-o", "example")


def check_first_example(project):
    if build(project, blocks("stet")[0]):
        run = subprocess.run([project / "example"], capture_output=True, text=True)
        ending = (run.returncode, run.stdout, run.stderr)
        if ending != (0, blocks("text")[0], ""):
            failures.append(f"the first example gave {ending}, and not what README.md shows")


def check_length_example(project):
    examples = [block for block in blocks("stet") if "Length.of" in block]
    if len(examples) != 1:
        failures.append(f"README.md has {len(examples)} examples that check a length, and not 1")
        return

    if build(project, examples[0]):
        check_widths(project / "example")
    (project / "src/main.tests").write_text(ANY_WIDTH)
    stet(project, "test", "src/main.tests", "--thorough")


def check_advice():
    """Checks that whatever a user reads never shows the check without its `else`."""
    for path in ["README.md", "spatialgrid.stet", "src/grid.stet", "demo/main.stet"]:
        for number, line in enumerate(Path(path).read_text().splitlines(), 1):
            if re.search(r"Length\.of\b(?!\(.*?\) else\b)", line):
                failures.append(f"{path}:{number} shows `Length.of` without an `else`")


check_advice()
with tempfile.TemporaryDirectory() as folder:
    project = Path(folder)
    stet(project, "new", ".", "tool", "empty")
    stet(project, "add", PACKAGE, "me/spatialgrid")
    check_first_example(project)
    check_length_example(project)

sys.exit("\n".join(failures) if failures else 0)
