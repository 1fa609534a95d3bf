"""Makes PROGRAM a copy of the built program, so that a script can add code to its Python module."""
import os
import shutil
from pathlib import Path

built = os.environ["PROGRAM"]
os.mkdir("program")
os.environ["PROGRAM"] = copy = os.path.abspath(shutil.copy(built, "program"))
shutil.copytree(f"{built}.foreign", f"{copy}.foreign", symlinks=True)
[MODULE] = Path(copy).parent.rglob("benchcert.py")
REAL = MODULE.read_text()


def alter_module(code):
    MODULE.write_text(f"{REAL}\n{code}\n")
    for compiled in MODULE.parent.glob("__pycache__/benchcert.*"):
        compiled.unlink()
