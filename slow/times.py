#!/usr/bin/env python3
"""Times the built program, $PROGRAM, on the made-up encyclopaedia.

    times.py [LINKS [RUNS]]

It prints each command's best time and its peak memory. Run it in an empty folder. It needs GNU
time, and 4 GB of disk for the full set.
"""
import filecmp, os, random, subprocess, sys, time

program = os.environ["PROGRAM"]
links = sys.argv[1] if len(sys.argv) > 1 else "10000000"
runs = int(sys.argv[2]) if len(sys.argv) > 2 else 3


def seconds(command, stdin):
    start = time.perf_counter()
    subprocess.run(command, stdin=open(stdin), stdout=subprocess.DEVNULL, check=True)
    return time.perf_counter() - start


def measure(label, *arguments, stdin=os.devnull):
    seconds(["time", "-o", "peak", "-f", "%M", program, *arguments], stdin)
    megabytes = int(open("peak").read()) * 1024 / 1e6
    best = min(seconds([program, *arguments], stdin) for _ in range(runs))
    print(f"{label:18}{best:8.3f} s{megabytes:6.0f} MB", flush=True)


subprocess.run([program, "generate", "links.txt", "--links", links], check=True)
article_count = sum(1 for _ in open("links.txt", "rb"))
articles = random.Random(1).choices(range(article_count), k=100_000)
shuffled = random.Random(1).sample(range(article_count), article_count)
for name, listed in [("some.txt", shuffled[:400_000]), ("all.txt", shuffled)]:
    with open(name, "w") as file:
        file.writelines(f"{article}\n" for article in listed)

measure("demo", "demo", "--links", links)
measure("pack", "pack", "links.txt", "links.pack")
measure("unpack to a file", "unpack", "links.pack", "unpacked.txt")
measure("unpack, unsaved", "unpack", "links.pack", "-")
measure("one article", "links", "links.pack", "0")
measure("100,000 articles", "links", "links.pack", *map(str, articles))
measure("400,000 articles", "links", "links.pack", "-", stdin="some.txt")
measure("all articles", "links", "links.pack", "-", stdin="all.txt")
measure("reversed to a file", "unpack", "links.pack", "reversed.txt", "--reversed")
measure("1,000 backlinks", "backlinks", "links.pack", *map(str, articles[:1000]))
measure("100,000 backlinks", "backlinks", "links.pack", *map(str, articles))
measure("400,000 backlinks", "backlinks", "links.pack", "-", stdin="some.txt")
measure("all backlinks", "backlinks", "links.pack", "-", stdin="all.txt")
measure("orphans", "orphans", "links.pack")
measure("popular", "popular", "links.pack")
assert filecmp.cmp("unpacked.txt", "links.txt", shallow=False)
