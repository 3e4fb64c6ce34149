// Tests of the commands that say what links to an article, on the simulated machine of main.tests.
import server/scenarios { CommandResult, read_file, run_command, write_file }
import ./main { failure, pack_sample, with_tool }
import ./plain_backlinks
import ./samples { chained, first_release, first_release_graph }

// ## Backlinks and reversed listings

test "backlinks answers in the order named, or not at all" with scenarios {
  with_tool(() => {
    pack_sample()
    expect run_command("backlinks a 5 2 6 3 5")
      == CommandResult { stdout: "5: 0 1 5\n2: 0 1 2 3 6\n6:\n3: 3\n5: 0 1 5\n" }
    expect run_command("backlinks a").exit_code == 2
    article = each(7, -1, 1 << 32)
    expect run_command("backlinks a 2 {article}")
      == failure(1, "there's no article {article}: the archive has 7, counting from 0")
  })
}

test "a reversed listing can be packed, and reversing that gives the links again" with scenarios {
  with_tool(() => {
    pack_sample()
    reversed = "0: 2\n1: 0 5\n2: 0 1 2 3 6\n3: 3\n4:\n5: 0 1 5\n6:\n"
    expect run_command("unpack a - --reversed") == CommandResult { stdout: reversed }
    expect run_command("unpack a out --reversed") == CommandResult {}
    expect read_file("out") == reversed
    expect run_command("pack out b").exit_code == 0
    expect run_command("unpack b - --reversed") == run_command("unpack a -")
  })
}

test "an archive with fewer articles than sweeps is reversed" with scenarios {
  with_tool(() => {
    (given, reversed) = each(("", ""), ("0: 0\n", "0: 0\n"), ("0: 1\n1:\n", "0:\n1: 0\n"))
    expect run_command("pack - a", input: given).exit_code == 0
    expect run_command("unpack a out --reversed") == CommandResult {}
    expect read_file("out") == reversed
  })
}

// ## Orphans and popular articles

test "a link to itself leaves an article an orphan, and there may be none" with scenarios {
  with_tool(() => {
    pack_sample()
    expect run_command("orphans a") == CommandResult { stdout: "3\n4\n6\n" }
    expect run_command("pack - b", input: each("", "0: 1\n1: 0\n")).exit_code == 0
    expect run_command("orphans b") == CommandResult {}
  })
}

test "popular leaves out orphans, and puts the lower number first in a tie" with scenarios {
  with_tool(() => {
    pack_sample()
    all = CommandResult { stdout: "2 4\n1 2\n5 2\n0 1\n" }
    expect run_command("popular a") == all
    expect run_command("popular a --top 4294967295") == all
    expect run_command("popular a --top 2") == CommandResult { stdout: "2 4\n1 2\n" }
    expect run_command("popular a --top 1") == CommandResult { stdout: "2 4\n" }
    for top in ["0", "-1", "4294967296", "1.5", "x", ""] {
      outcome = run_command("popular a --top {top}")
      expect outcome.exit_code == 2 and outcome.stdout == ""
    }
  })
}

test "popular prints ten articles unless it's told otherwise, and may print none" with scenarios {
  with_tool(() => {
    write_file("a", chained(12, first_copy: 12, link_count: 12))
    lines = List.filled_by(10, article => "{article} 11\n")
    expect run_command("popular a") == CommandResult { stdout: lines.join("") }
    expect run_command("pack - b", input: each("", "0: 0\n")).exit_code == 0
    expect run_command("popular b") == CommandResult {}
  })
}

// ## All four, against a plain search

test "an archive that the first release made says what links to each article" with scenarios {
  set_time_limit(120s)
  with_tool(() => {
    write_file("a", first_release)
    graph = first_release_graph()
    lines = plain_backlinks.articles(graph).map(article => {
      sources = plain_backlinks.backlinks(graph, article).map(source => " {source}")
      "{article}:{sources.join("")}\n"
    })

    orphans = plain_backlinks.orphans(graph).map(article => "{article}\n")
    popular = plain_backlinks.popular(graph, 10).map(((article, count)) => "{article} {count}\n")
    expect run_command("unpack a - --reversed") == CommandResult { stdout: lines.join("") }
    expect run_command("backlinks a 7 0") == CommandResult { stdout: lines[7] + lines[0] }
    expect run_command("orphans a") == CommandResult { stdout: orphans.join("") }
    expect run_command("popular a") == CommandResult { stdout: popular.join("") }
  })
}
