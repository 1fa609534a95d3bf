"""A copy of the built program, to whose Python module a script can add code."""
import os
import shutil
from pathlib import Path


class ProgramCopy:
    """Copies the built program into the folder `program`."""

    def __init__(self):
        built = os.environ["PROGRAM"]
        os.mkdir("program")
        self.path = os.path.abspath(shutil.copy(built, "program"))
        shutil.copytree(f"{built}.foreign", f"{self.path}.foreign", symlinks=True)
        [self.module] = Path(self.path).parent.rglob("benchcert.py")
        self.real_code = self.module.read_text()

    def alter_module(self, code):
        """Adds this code to the real module, in place of any that was added before."""
        self.module.write_text(f"{self.real_code}\n{code}\n")
        for compiled in self.module.parent.glob("__pycache__/benchcert.*"):
            compiled.unlink()


def switch_to_copy():
    """Returns a new copy, which is what the script runs from now on."""
    copy = ProgramCopy()
    os.environ["PROGRAM"] = copy.path
    return copy
