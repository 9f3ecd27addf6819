#!/usr/bin/env python3
"""Kills the built program at random moments of a session, and checks what survives."""
import os
import random
import subprocess
import time

COMMAND = [os.environ["PROGRAM"], "museum"]


def run(*arguments, script=""):
    return subprocess.run(
        COMMAND + list(arguments), input=script.encode(), stdout=subprocess.PIPE, check=True
    ).stdout


def cut(serial):
    return serial * 7919 % len(SCAN)


def transaction(serial):
    return f"""
        write serial 0 --text {serial:09}
        delete vase
        create vase
        write vase 0 --file scan
        shorten vase {cut(serial)}
        write vase {2 * len(SCAN)} --text {serial}
        commit
    """


def expected_vase(serial):
    return SCAN[: cut(serial)].ljust(2 * len(SCAN), b"\0") + str(serial).encode()


def kill_sessions(serial):
    """Goes on from the transaction with this serial, and returns the last one that survived."""
    for _ in range(60):
        # Its input stays open, so the session can only end by the kill.
        with subprocess.Popen(
            COMMAND + ["session"], stdin=subprocess.PIPE, stdout=subprocess.PIPE, bufsize=0
        ) as session:
            session.stdin.write("".join(transaction(serial + n) for n in range(1, 50)).encode())
            time.sleep(random.uniform(0, 0.05))
            session.kill()
            acknowledged = serial + session.stdout.read().count(b"committed\n")
            assert session.wait() == -9

        serial = int(run("read", "serial"))
        assert serial in (acknowledged, acknowledged + 1), (serial, acknowledged)
        assert run("read", "vase") == expected_vase(serial), serial
        run("check")
    return serial


SCAN = random.Random(1).randbytes(1_500_000)
with open("scan", "wb") as file:
    file.write(SCAN)
run("init")
run("session", script="create serial\ncreate vase\n" + transaction(0))
serial = kill_sessions(0)

# A page of the page map covers 128 MiB. This fills all but the last 2 MiB of that, so that the
# vase's pages fall on both sides of it, and the map gains and loses its second page.
FILLER_SCANS = 88
filling = "".join(f"write filler {n * len(SCAN)} --file scan\n" for n in range(FILLER_SCANS))
run("session", script=f"create filler\n{filling}commit\n")
kill_sessions(serial)
assert run("read", "filler") == SCAN * FILLER_SCANS
