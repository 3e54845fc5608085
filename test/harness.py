"""What the scripts that try the program's files and streams share. AGENTS.md says which is for what."""
import os
import subprocess
import tempfile

TOP = os.getcwd()


# A lens that's stored with no error, with one position repeated, and what the program makes of it.
def lens_of(count):
    return b"position,a,b,c,d\n" + b"wide,1,8,-0.03125,0.75\n" * count


def table_of(count):
    return bytes.fromhex("003c 0048 00a8 003a") * count


def list_of(count):
    rows = [b"%d,wide,stored,0,0\n" % slot for slot in range(count)]
    return b"slot,position,status,determinant,back_focus\n" + b"".join(rows)


LENS, TABLE, LIST = lens_of(1), table_of(1), list_of(1)
REPORT = b"""Stored 1 of 1 position.
Worst errors in the table:
  determinant 0 at wide (slot 0), bound 0
  back focus  0 at wide (slot 0), bound 0
"""


def enter_new_folder(files=None, links=None):
    """The folder has lens.csv, and any other files and symbolic links that are given."""
    os.chdir(tempfile.mkdtemp(dir=TOP))
    for name, contents in {"lens.csv": LENS, **(files or {})}.items():
        with open(name, "wb") as file:
            file.write(contents)
    for name, target in (links or {}).items():
        os.makedirs(os.path.dirname(name) or ".", exist_ok=True)
        os.symlink(target, name)


def run(lens="lens.csv", table="table", errors=None, redirect="", before="", **options):
    """Runs the program with bounds of 0. A shell reads the names, after it has run `before`.

    Any other options are for subprocess.run.
    """
    outputs = f"-o {table}" + (f" --errors {errors}" if errors else "")
    script = f'set -e\n{before}\nexec "$PROGRAM" {lens} {outputs} --det-bound 0 --focus-bound 0 {redirect}'
    streams = {"stdin": subprocess.DEVNULL, "stdout": subprocess.PIPE, "stderr": subprocess.PIPE}
    return subprocess.run(["sh", "-c", script], timeout=60, **{**streams, **options})


def read_files(names):
    """Returns the contents of those that are there."""
    return {name: open(name, "rb").read() for name in names if os.path.exists(name)}
