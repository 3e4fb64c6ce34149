// Tests of `generate`, `demo` and `pack`, on the simulated machine of main.tests.
import server/scenarios { CommandResult, read_file, read_file_bytes, run_command, write_file }
import ./main { failure, pack_sample, sample, with_tool }

// ## Made-up encyclopaedias

test "generate writes the same listing to a file and to standard output" with scenarios {
  with_tool(() => {
    expect run_command("generate made --links 300 --seed 5") == CommandResult {}
    printed = run_command("generate - --links 300 --seed 5").stdout
    expect read_file("made") == printed
    expect printed.count(" ") == 300
  })
}

test "the demo reports what generate and pack do together" with scenarios {
  with_tool(() => {
    recipe = "--links {each(0, 1, 2000)} --seed 3"
    expect run_command("generate made {recipe}") == CommandResult {}
    packed = run_command("pack made a").stdout
    demo = run_command("demo {recipe}")
    expect demo.exit_code == 0 and demo.stdout.starts_with(packed + "Every link was unpacked")
  })
}

// ## The report

test "pack reports the size of the archive that it saved" with scenarios {
  with_tool(() => {
    lines = run_command("pack in a").stdout.lines().map(line => line.words().list().join(" "))
    size = (read_file_bytes("a") else []).size
    expect lines[0] == "7 articles, 12 links"
    expect lines[7].starts_with("total {(F64(size) * 8.0 / 12.0).to_fixed(2)} ")
    expect lines[8].starts_with("bytes {size} ")
  })
}

test "pack's report has each part's bits per link" with scenarios {
  with_tool(() => {
    write_file("in", "0: 5 2 1\n1: 2 5\n2: 2 0\n3: 3 2\n4:\n5: 5 1\n6: 2\n")
    table = """
      7 articles, 12 links
  
      bits per link         as numbered     renumbered
        link lists                 2.67           2.67
        index                      2.67           2.67
        original numbers           0.00           2.00
        codes and header          72.67          72.67
        total                     78.00          80.00
      bytes                         117            120
  
      The archive keeps the original numbers, since renumbering saves nothing.
      """

    expect run_command("pack in a") == CommandResult { stdout: "{table}\n" }
    expect run_command("unpack a -") == CommandResult { stdout: sample }
  })
}

test "each column of the report has the size of its own codes" with scenarios {
  with_tool(() => {
    write_file("in", "0: 3 1\n1: 3\n2: 0 2 3\n3:\n4: 1 0\n5: 3\n")
    table = """
      6 articles, 9 links
  
      bits per link         as numbered     renumbered
        link lists                 2.67           2.67
        index                      3.56           3.56
        original numbers           0.00           2.67
        codes and header          99.56          98.67
        total                    105.78         107.56
      bytes                         119            121
  
      The archive keeps the original numbers, since renumbering saves nothing.
      """

    expect run_command("pack in a") == CommandResult { stdout: "{table}\n" }
  })
}

// ## How a listing may be spelled

test "links from standard input come back in order, and there may be none" with scenarios {
  with_tool(() => {
    (given, expected) = each(("0: 1 0\r\n1:", "0: 0 1\n1:\n"), ("", ""), ("\u{feff}0:", "0:\n"))
    expect run_command("pack - a", input: given).exit_code == 0
    expect run_command("unpack a -") == CommandResult { stdout: expected }
  })
}

test "a listing may have blank lines, and spacing around an article's number" with scenarios {
  with_tool(() => {
    write_file("in", "\n 0: 2 1\r\n \t\r\n\t1 :\n\n\n  2\t: 0\n\n")
    table = """
      3 articles, 3 links

      bits per link         as numbered     renumbered
        link lists                 2.67           2.67
        index                      5.33           5.33
        original numbers           0.00           2.67
        codes and header         280.00         280.00
        total                    288.00         290.67
      bytes                         108            109

      The archive keeps the original numbers, since renumbering saves nothing.
      """

    expect run_command("pack in a") == CommandResult { stdout: "{table}\n" }
    expect run_command("unpack a -") == CommandResult { stdout: "0: 1 2\n1:\n2: 0\n" }
    expect run_command("links a 2 0 2") == CommandResult { stdout: "2: 0\n0: 1 2\n2: 0\n" }
    expect run_command("links in 0") == failure(1, "this isn't an archive of links")
  })
}

test "spacing makes no difference to the archive or its report" with scenarios {
  with_tool(() => {
    (spaced, plain, summary) = each(
      ("0: 1\n1: 0\n\n", "0: 1\n1: 0\n", "2 articles, 2 links\n"),
      (" 0: 0", "0: 0\n", "1 article, 1 link\n"),
      ("0 : 0", "0: 0\n", "1 article, 1 link\n"),
      ("\n \t\n\r\n  ", "", "0 articles, 0 links\n"),
      ("\u{feff}\n", "", "0 articles, 0 links\n"),
      ("\u{feff}", "", "0 articles, 0 links\n"),
    )

    expected = run_command("pack - plain", input: plain)
    expect expected.exit_code == 0 and expected.stdout.starts_with(summary)
    write_file("in", spaced)
    expect run_command("pack {each("in", "-")} spaced", input: spaced) == expected
    expect read_file_bytes("spaced") == read_file_bytes("plain")
  })
}

// ## Bad listings

test "a bad listing is refused, and no archive is saved" with scenarios {
  with_tool(() => {
    (given, message) = each(
      ("0: x\n", "line 1: each link has to be an article's number"),
      ("0: 1 1\n1:\n", "article 0 links to 1 twice"),
      ("0: 1\n", "article 0 links to 1, which doesn't exist"),
    )

    expect run_command("pack - a", input: given) == failure(1, message)
    expect read_file_bytes("a") is none
  })
}

test "a message's line number counts blank lines, which never stand for an article" with scenarios {
  with_tool(() => {
    (given, message) = each(
      (
        "0: 1\n\n\n2: 0\n",
        "line 4: each line has to begin with its article's number and a colon, counting from 0",
      ),
      ("\n\n0: 1\n \n1 : 0 x\n", "line 5: each link has to be an article's number"),
      ("0: 1\n\n", "article 0 links to 1, which doesn't exist"),
    )

    write_file("in", given)
    expect run_command("pack {each("in", "-")} a", input: given) == failure(1, message)
  })
}

test "zeros after a listing's good lines are refused by their line's number" with scenarios {
  with_tool(() => {
    pack_sample()
    expect run_command("pack - a", input: "0: 1\n\n1: 0{"\u{0}".repeat(8)}")
      == failure(1, "line 3: each link has to be an article's number")
  })
}

// ## Listings with no articles

test "a listing with no articles never replaces a file that has anything in it" with scenarios {
  with_tool(() => {
    pack_sample()
    expect run_command("pack - emptied", input: "").exit_code == 0
    write_file("one_byte", "\n")
    write_file("blank", "\u{feff}\n \t\r\n")
    to = each("a", "emptied", "one_byte")
    had = read_file_bytes(to)
    expect run_command("pack {each("-", "blank")} {to}", input: "")
      == failure(1, "the listing has no articles, so it won't replace a file that isn't empty")
    expect read_file_bytes(to) == had
  })
}

test "a listing with no articles packs under a new name, or over no bytes" with scenarios {
  with_tool(() => {
    write_file("b", "")
    table = """
      0 articles, 0 links

      bits per link         as numbered     renumbered
        link lists                    -              -
        index                         -              -
        original numbers              -              -
        codes and header              -              -
        total                         -              -
      bytes                         102            102

      The archive keeps the original numbers, since renumbering saves nothing.
      """

    to = each("b", "new")
    expect run_command("pack - {to}", input: "") == CommandResult { stdout: "{table}\n" }
    expect run_command("unpack {to} -") == CommandResult {}
  })
}
