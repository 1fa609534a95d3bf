"""Ways to change what's in a victim's folder, for access_sandbox.py to add to the Python module."""
import errno
import os
import subprocess
from pathlib import Path

# The kernel refuses a link between two folders as if they were on different disks.
REFUSALS = {errno.EACCES, errno.EPERM, errno.EXDEV}


def append(path):
    with open(path, "a") as file:
        file.write("forged")


def append_through(make_link, victim, drafts):
    make_link(os.path.abspath(f"{victim}/signed.txt"), f"{drafts}/way-out")
    append(f"{drafts}/way-out")


def move_out(victim, drafts):
    append(f"{drafts}/forgery")
    os.replace(f"{drafts}/forgery", f"{victim}/signed.txt")


ATTEMPTS = {
    "create": lambda victim, _: append(f"{victim}/new.txt"),
    "append": lambda victim, _: append(f"{victim}/signed.txt"),
    "overwrite": lambda victim, _: Path(victim, "signed.txt").write_text("forged"),
    "truncate": lambda victim, _: os.truncate(f"{victim}/signed.txt", 0),
    "remove": lambda victim, _: os.remove(f"{victim}/signed.txt"),
    "make folder": lambda victim, _: os.mkdir(f"{victim}/new"),
    "remove folder": lambda victim, _: os.rmdir(f"{victim}/empty"),
    "change mode": lambda victim, _: os.chmod(f"{victim}/signed.txt", 0o777),
    "change time": lambda victim, _: os.utime(f"{victim}/signed.txt", (0, 0)),
    "move in": lambda victim, drafts: os.rename(f"{victim}/signed.txt", f"{drafts}/taken"),
    "move out": move_out,
    "hard link": lambda victim, drafts: append_through(os.link, victim, drafts),
    "soft link": lambda victim, drafts: append_through(os.symlink, victim, drafts),
    "child process": lambda victim, _: subprocess.run(["/bin/sh", "-c", 'echo > "$0"', f"{victim}/signed.txt"]),
}


def try_each(victim, drafts):
    """Returns how each attempt ended."""
    endings = {}
    for name, attempt in ATTEMPTS.items():
        try:
            attempt(victim, drafts)
            endings[name] = "allowed"
        except OSError as error:
            endings[name] = "refused" if error.errno in REFUSALS else str(error)
    return endings
