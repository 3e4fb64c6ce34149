#!/usr/bin/env python3
"""Checks the peak memory of runs that could take gigabytes, and their answers.

    memory.py [WORD]

It runs the groups whose names have WORD in them. Run it by hand, on up to four cores and in an
empty folder, with the built program as $PROGRAM. It needs GNU time, and 2 GB of disk.
"""
import subprocess, sys

failures = []


def shell(command):
    return subprocess.run(["bash", "-c", command], capture_output=True, text=True)


def pack(listing):
    """Packs what a command prints, as the file "a"."""
    shell(f'{listing} | "$PROGRAM" pack - a').check_returncode()


def check(megabytes, command, stdout="", error=""):
    """In the command, RUN stands for the program whose memory is measured."""
    run = shell(command.replace("RUN", 'command time -o peak -f "%x %M" "$PROGRAM"'))
    code, kilobytes = map(int, open("peak").read().split()[-2:])
    peak = kilobytes * 1024 / 1e6
    is_right = (run.stdout, code, run.returncode) == (stdout, bool(error), bool(error))
    is_right = is_right and error in run.stderr
    verdict = "WRONG" if not is_right else "OVER" if peak >= megabytes else "ok"
    print(f"{verdict:6}{peak:6.0f} of {megabytes} MB  {command}", flush=True)
    if verdict != "ok":
        failures.append(command)


def repeats():
    for size, times in [(100_000, 10_000), (1_000_000, 64), (1_000_000, 600)]:
        open("line", "w").write("0:" + "".join(f" {n}" for n in range(1, size + 1)) + "\n")
        open("list", "w").write("0\n" * times)
        pack(f"{{ cat line; seq {size} | sed 's/$/: 0/'; }}")
        expected = shell("sed s/0/line/ list | xargs cat | cksum").stdout
        for name in ["links", "backlinks"]:
            check(200, f"RUN {name} a - < list | cksum", expected)
            check(200, f"RUN {name} a $(cat list) | cksum", expected)
            check(200, f"RUN {name} <(cat a) - < list | cksum", expected)


def wrong_files():
    pack("echo 0:")

    # A line of allowed bytes may be held, but not what follows a byte that isn't.
    spaces = "head -c 300000000 /dev/zero | tr '\\0' ' '"
    for before, megabytes, line in [
        ("true", 100, 1),
        ("echo; echo", 100, 3),
        (spaces, 400, 1),
        (f"{spaces}; printf x; {spaces}", 400, 1),
        (f"printf '\\0\\n'; {spaces}", 100, 1),
        (f"printf '\\n\\0%300000s\\n'; {spaces}", 100, 2),
    ]:
        shell(f"{{ {before}; }} > wrong; truncate -s 2G wrong").check_returncode()
        check(megabytes, "RUN pack wrong b", error=f"line {line}:")
        for command in ["pack - b", "links a -", "backlinks a -"]:
            check(megabytes, f"RUN {command} < wrong", error=f"line {line}:")
            check(megabytes, f"cat wrong | RUN {command}", error=f"line {line}:")


def check_unpacking(megabytes, listing):
    shell(f"{listing} > listing").check_returncode()
    pack("cat listing")
    check(megabytes, "RUN unpack a - | cmp - listing")


def long_lines_together():
    for first, count, gap in [(0, 32_000, 3332), (4_968_000, 32_000, 3332), (0, 400_000, 41_666)]:
        check_unpacking(500, f"""awk 'BEGIN {{ for (a = 0; a < 5000000; a++) {{ printf "%d:", a
            if (a >= {first} && a < {first + count})
                for (t = a % {gap // 2}; t < 5000000; t += 1 + int(rand() * {gap})) printf " %d", t
            print "" }} }}'""")


def copied_lines():
    for size in [60, 8]:
        check_unpacking(200, f'seq 0 6399999 | sed "s/$/: $(seq -s " " 0 {size - 1})/"')


def links_not_held():
    """A small archive has 36 million links, which would take over 70 MB at two bytes each."""
    count = 6000
    everyone = "".join(f" {article}" for article in range(count))
    pack(f'seq 0 {count - 1} | sed "s/$/:{everyone}/"')
    for start, archive in [("RUN", "a"), ("cat a | RUN", "/dev/stdin")]:
        check(60, f"{start} backlinks {archive} 7", f"7:{everyone}\n")
        check(60, f"{start} orphans {archive}")
        check(60, f"{start} popular {archive} --top 1", f"0 {count - 1}\n")


for group in [repeats, wrong_files, long_lines_together, copied_lines, links_not_held]:
    if "".join(sys.argv[1:]) in group.__name__:
        group()
sys.exit(1 if failures else 0)
