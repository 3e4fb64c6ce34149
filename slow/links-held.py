#!/usr/bin/env python3
"""A small archive stands for 36 million links, which would take over 70 MB at two bytes each.
backlinks, orphans and popular don't hold them, from a file or a pipe.

Run it by hand, in an empty folder, with the built program as $PROGRAM.
"""
import os, subprocess

program = os.environ["PROGRAM"]
count = 6000
everyone = "".join(f" {article}" for article in range(count))

pack = subprocess.Popen([program, "pack", "-", "dense"], stdin=subprocess.PIPE, text=True)
pack.stdin.writelines(f"{article}:{everyone}\n" for article in range(count))
pack.stdin.close()
assert pack.wait() == 0

for archive in ["dense", "/dev/stdin"]:
    for arguments, expected in [
        (["backlinks", archive, "7"], f"7:{everyone}\n"),
        (["orphans", archive], ""),
        (["popular", archive, "--top", "1"], f"0 {count - 1}\n"),
    ]:
        with subprocess.Popen(["cat", "dense"], stdout=subprocess.PIPE) as cat:
            run = subprocess.Popen([program, *arguments], stdin=cat.stdout, stdout=open("out", "w"))
            _, status, usage = os.wait4(run.pid, 0)
        assert status == 0 and open("out").read() == expected, arguments
        assert usage.ru_maxrss < 60_000, (arguments, usage.ru_maxrss)
