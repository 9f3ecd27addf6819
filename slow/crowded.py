#!/usr/bin/env python3
"""Times going through every dossier, in a small store and in one of a million.

Run it with the built program's path in PROGRAM. It takes a few minutes, and 13 GB of disk.
"""
import os
import subprocess
import tempfile
import time

PROGRAM = os.path.abspath(os.environ["PROGRAM"])


def times_per_dossier(count):
    def for_each(line):
        return "".join(line.format(f"2027.{n}") for n in range(1, count + 1))

    with tempfile.TemporaryDirectory() as folder:

        def run(arguments, script, expected):
            start = time.monotonic()
            printed = subprocess.run(
                [PROGRAM] + arguments.split(),
                input=script.encode(),
                stdout=subprocess.PIPE,
                cwd=folder,
                check=True,
            ).stdout
            assert printed == expected.encode(), arguments
            return (time.monotonic() - start) / count

        for store in ["museum", "annex"]:
            run(f"{store} init", "", "")
        entry = for_each("create {0}\nwrite {0} 0 --text Duke\n")
        run("museum session", entry + "commit\n", "committed\n")

        copied = f"copied dossiers={count} data_pages={count} index_pages=0\n"
        restores = for_each("restore {} --from monday\n")
        yield "backup", run("museum backup --to monday", "", copied)
        yield "restore", run("annex session", restores + "commit\n", "committed\n")
        yield "read", run("annex session", for_each("read {}\n"), "Duke" * count)


small = dict(times_per_dossier(20_000))
for job, seconds in times_per_dossier(1_000_000):
    print(f"{job}: {small[job] * 1e6:.0f} us a dossier, and {seconds * 1e6:.0f} us in a million")
    assert seconds < 3 * small[job], job
