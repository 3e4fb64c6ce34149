// Tests of `unpack` and `links`, and of naming articles, on the simulated machine of main.tests.
import server/scenarios { CommandResult, read_file, run_command, write_file }
import ./archive
import ./main { failure, pack_sample, sample, with_tool }
import ./samples { chained, small_archive }

// ## Getting the links back

test "unpacking gives back the listing, and each lookup gives its line" with scenarios {
  with_tool(() => {
    pack_sample()
    expect run_command("unpack a -") == CommandResult { stdout: sample }
    expect run_command("unpack a out") == CommandResult {}
    expect read_file("out") == sample
    expect run_command("links a 5 4 5") == CommandResult { stdout: "5: 1 5\n4:\n5: 1 5\n" }
  })
}

test "an archive with far more links than bits is unpacked exactly" with scenarios {
  set_time_limit(120s)
  with_tool(() => {
    line = List.filled_by(1100, target => " {target}").join("")
    text = List.filled_by(1100, article => "{article}:{line}\n").join("")
    expect run_command("pack - dense", input: text).exit_code == 0
    expect run_command("unpack dense out") == CommandResult {}
    expect read_file("out") == text
  })
}

// Only the last list makes no sense, so what's printed shows how far ahead it had read.
test "unpack doesn't hold hundreds of long lines before it prints one" with scenarios {
  set_time_limit(120s)
  with_tool(() => {
    write_file("dense", chained(400, first_copy: 396, link_count: 400))
    outcome = run_command("unpack dense -")
    expect outcome.exit_code == 1
    expect outcome.stdout.starts_with("0: 0 1 2 ")
  })
}

test "an archive in which a list copies from another segment is still read" with scenarios {
  set_time_limit(120s)
  with_tool(() => {
    last = archive.lists_per_segment
    write_file("a", chained(last + 1, first_copy: last))
    expect run_command("links a {last}") == CommandResult { stdout: "{last}: 0\n" }
    lines = List.filled_by(last + 1, article => "{article}: 0\n")
    expect run_command("unpack a -") == CommandResult { stdout: lines.join("") }
    expect run_command("popular a") == CommandResult { stdout: "0 {last}\n" }
  })
}

// Its last list copies from another segment, so it can't be read in pieces.
test "an archive that's opened whole answers in the order named, repeats included" with scenarios {
  set_time_limit(120s)
  with_tool(() => {
    last = archive.lists_per_segment
    write_file("a", chained(last + 1, first_copy: last))
    expect run_command("links a {last} 0 {last} {last} 7")
      == CommandResult { stdout: "{last}: 0\n0: 0\n{last}: 0\n{last}: 0\n7: 0\n" }
  })
}

// ## Articles on the command line

test "the articles on a command line are integers, or a - that stands alone" with scenarios {
  with_tool(() => {
    pack_sample()
    command = each("links", "backlinks")
    expect run_command("{command} a +3 004 -0") == run_command("{command} a 3 4 0")
    for (operands, message) in [
      ("1 -", "- has to stand alone, in place of ARTICLES"),
      ("- 1", "- has to stand alone, in place of ARTICLES"),
      ("- -", "- has to stand alone, in place of ARTICLES"),
      ("", "too few arguments for ARCHIVE ARTICLES...: expected at least 2"),
      ("1 x", "ARTICLES has to be an integer"),
      ("+", "ARTICLES has to be an integer"),
      ("9223372036854775808", "ARTICLES is out of range"),
      ("-9223372036854775809", "ARTICLES is out of range"),
    ] {
      expect run_command("{command} a {operands}", input: "2\n")
        == failure(2, "{message} (see --help)")
    }
  })
}

test "an article that isn't there is refused" with scenarios {
  with_tool(() => {
    pack_sample()
    article = each(-1, 7, 1 << 32)
    expect run_command("links a 0 {article}")
      == failure(1, "there's no article {article}: the archive has 7, counting from 0")
  })
}

// ## Articles on standard input

test "a list on standard input is answered in its order, and may be empty" with scenarios {
  with_tool(() => {
    pack_sample()
    expect run_command("links a -", input: "5\n0\n4\n5\n")
      == CommandResult { stdout: "5: 1 5\n0: 1 2 5\n4:\n5: 1 5\n" }
    expect run_command("links a -", input: "2\n2\n4\n2\n0\n4\n")
      == CommandResult { stdout: "2: 0 2\n2: 0 2\n4:\n2: 0 2\n0: 1 2 5\n4:\n" }
    expect run_command("links a 2 2 2 7")
      == failure(1, "there's no article 7: the archive has 7, counting from 0")
    expect run_command("backlinks a -", input: "\u{feff}2\r\n\r\n \t6 \n  \n3\t\n1")
      == CommandResult { stdout: "2: 0 1 2 3 6\n6:\n3: 3\n1: 0 5\n" }
    for input in ["", "\n \n", "\u{feff}"] {
      expect run_command("links a -", input: input) == CommandResult {}
      expect run_command("backlinks a -", input: input) == CommandResult {}
    }
  })
}

// The small archive has no article 5.
type SmallArticle = Int where 0 <= it <= 5

test "articles get the same outcome from standard input as from the command line" (
  first: SmallArticle,
  rest: List<SmallArticle>,
) with scenarios {
  set_time_limit(120s)
  with_tool(() => {
    write_file("a", small_archive())
    numbers = ["{first}"] + rest.map(article => "{article}")
    for command in ["links", "backlinks"] {
      expect run_command("{command} a -", input: numbers.join("\n"))
        == run_command("{command} a {numbers.join(" ")}")
    }
  })
}

test "an empty list is fine for an archive that has no articles" with scenarios {
  with_tool(() => {
    expect run_command("pack - a", input: "").exit_code == 0
    expect run_command(each("links a -", "backlinks a -"), input: "") == CommandResult {}
  })
}

test "a list with a bad line, or an article that isn't there, gets no lines" with scenarios {
  with_tool(() => {
    pack_sample()
    command = each("links a -", "backlinks a -")
    (input, message) = each(
      ("\n\n3 4\n", "line 3: each line has to be one article's number, in digits"),
      ("0\n-1\n", "line 2: each line has to be one article's number, in digits"),
      ("7\n", "there's no article 7: the archive has 7, counting from 0"),
      ("0\n4294967296\n", "there's no article 4294967296: the archive has 7, counting from 0"),
      ("18446744073709551617\n", "line 1: no article has so large a number"),
    )

    expect run_command(command, input: input) == failure(1, message)
  })
}

test "zeros after a list's good lines are refused by their line's number" with scenarios {
  with_tool(() => {
    pack_sample()
    expect run_command("backlinks a -", input: "1\n{"\u{0}".repeat(8)}")
      == failure(1, "line 2: each line has to be one article's number, in digits")
  })
}
