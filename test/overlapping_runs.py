#!/usr/bin/env python3
"""Runs that share a drafts folder take turns, so an earlier one never replaces a later one's draft."""
from lab import expect_equal, fields_of, make_meter
from stepping import Run, enter_new_lab

WAITING = "guardband: waiting for another run that's using the drafts folder\n"


def start_second(*arguments, **options):
    """Lets a run go as far as it will, without the help of any other."""
    run = Run(*arguments, **options)
    while run.next:
        run.step()
    return run


# A retest fails, just as the first run is about to save its pass.
enter_new_lab()
make_meter("exports/a", ["0"])
first = Run("exports", "drafts").go_to("drafts/a.txt")
make_meter("exports/a", ["5"])
second = start_second("exports", "drafts")
endings = first.finish(), second.finish()
expect_equal(fields_of("drafts/a.txt")["Instrument verdict"], "fail")
expect_equal(endings, ((0, "a: pass\n", ""), (1, "a: fail\n", WAITING)))
