// These tests run the real main on a simulated machine.
import server/scenarios {
  CommandResult, check_all_or_nothing, read_file, read_file_bytes, run_command, write_file,
}
import system { FakeDisk }
import ./plain_backlinks
import ./samples {
  bytes_read, chained, first_release, first_release_graph, graph_of, packed, shuffled,
  small_archive,
}

// It has links to self, an article with no links, orphans, and a tie in popularity.
const sample = "0: 1 2 5\n1: 2 5\n2: 0 2\n3: 2 3\n4:\n5: 1 5\n6: 2\n"

// Runs a test's commands on a machine that has the sample in the file "in".
fn with_tool(scene: fn()) {
  scenarios.run(main, autostart: false, files: [("in", sample)], scene)
}

// Packs the sample as the file "a".
fn pack_sample() { expect run_command("pack in a").exit_code == 0 }

fn failure(exit_code: Int, message: Str) -> CommandResult {
  CommandResult { exit_code, stderr: "linkpack: {message}\n" }
}

test "generate writes the same listing to a file and to standard output" with scenarios {
  with_tool(() => {
    expect run_command("generate made --links 300 --seed 5") == CommandResult {}
    printed = run_command("generate - --links 300 --seed 5").stdout
    expect read_file("made") == printed
    expect printed.count(" ") == 300
  })
}

test "the demo reports what generate and pack do together" with scenarios {
  with_tool(() => {
    recipe = "--links {each(0, 1, 2000)} --seed 3"
    expect run_command("generate made {recipe}") == CommandResult {}
    packed = run_command("pack made a").stdout
    demo = run_command("demo {recipe}")
    expect demo.exit_code == 0 and demo.stdout.starts_with(packed + "Every link was unpacked")
  })
}

test "a wrong command line exits with 2" with scenarios {
  with_tool(() => {
    expect run_command(each("", "generate", "generate - --links -1")).exit_code == 2
  })
}

test "unpacking gives back the listing, and each lookup gives its line" with scenarios {
  with_tool(() => {
    pack_sample()
    expect run_command("unpack a -") == CommandResult { stdout: sample }
    expect run_command("unpack a out") == CommandResult {}
    expect read_file("out") == sample
    expect run_command("links a 5 4 5") == CommandResult { stdout: "5: 1 5\n4:\n5: 1 5\n" }
  })
}

test "pack reports the size of the archive that it saved" with scenarios {
  with_tool(() => {
    lines = run_command("pack in a").stdout.lines().map(line => line.words().list().join(" "))
    size = (read_file_bytes("a") else []).size
    expect lines[0] == "7 articles, 12 links"
    expect lines[7].starts_with("total {(F64(size) * 8.0 / 12.0).to_fixed(2)} ")
    expect lines[8].starts_with("bytes {size} ")
  })
}

test "pack's report has each part's bits per link" with scenarios {
  with_tool(() => {
    write_file("in", "0: 5 2 1\n1: 2 5\n2: 2 0\n3: 3 2\n4:\n5: 5 1\n6: 2\n")
    table = """
      7 articles, 12 links
  
      bits per link         as numbered     renumbered
        link lists                 2.67           2.67
        index                      2.67           2.67
        original numbers           0.00           2.00
        codes and header          72.67          72.67
        total                     78.00          80.00
      bytes                         117            120
  
      The archive keeps the original numbers, since renumbering saves nothing.
      """

    expect run_command("pack in a") == CommandResult { stdout: "{table}\n" }
    expect run_command("unpack a -") == CommandResult { stdout: sample }
  })
}

test "each column of the report has the size of its own codes" with scenarios {
  with_tool(() => {
    write_file("in", "0: 3 1\n1: 3\n2: 0 2 3\n3:\n4: 1 0\n5: 3\n")
    table = """
      6 articles, 9 links
  
      bits per link         as numbered     renumbered
        link lists                 2.67           2.67
        index                      3.56           3.56
        original numbers           0.00           2.67
        codes and header          99.56          98.67
        total                    105.78         107.56
      bytes                         119            121
  
      The archive keeps the original numbers, since renumbering saves nothing.
      """

    expect run_command("pack in a") == CommandResult { stdout: "{table}\n" }
  })
}

test "links from standard input come back in order, and there may be none" with scenarios {
  with_tool(() => {
    (given, expected) = each(("0: 1 0\r\n1:", "0: 0 1\n1:\n"), ("", ""), ("\u{feff}0:", "0:\n"))
    expect run_command("pack - a", input: given).exit_code == 0
    expect run_command("unpack a -") == CommandResult { stdout: expected }
  })
}

test "a listing may have blank lines, and spacing around an article's number" with scenarios {
  with_tool(() => {
    write_file("in", "\n 0: 2 1\r\n \t\r\n\t1 :\n\n\n  2\t: 0\n\n")
    table = """
      3 articles, 3 links

      bits per link         as numbered     renumbered
        link lists                 2.67           2.67
        index                      5.33           5.33
        original numbers           0.00           2.67
        codes and header         280.00         280.00
        total                    288.00         290.67
      bytes                         108            109

      The archive keeps the original numbers, since renumbering saves nothing.
      """

    expect run_command("pack in a") == CommandResult { stdout: "{table}\n" }
    expect run_command("unpack a -") == CommandResult { stdout: "0: 1 2\n1:\n2: 0\n" }
    expect run_command("links a 2 0 2") == CommandResult { stdout: "2: 0\n0: 1 2\n2: 0\n" }
    expect run_command("links in 0") == failure(1, "this isn't an archive of links")
  })
}

test "odd spellings in a listing and a command line are read, or refused" with scenarios {
  with_tool(() => {
    write_file("in", "00: 3\u{c}1\r002\n1:3\n2:\n3: 3 0")
    table = """
      4 articles, 6 links

      bits per link         as numbered     renumbered
        link lists                 2.67           2.67
        index                      4.00           4.00
        original numbers           0.00           1.33
        codes and header         146.67         146.67
        total                    153.33         154.67
      bytes                         115            116

      The archive keeps the original numbers, since renumbering saves nothing.
      """

    expect run_command("pack in a") == CommandResult { stdout: "{table}\n" }
    expect run_command("unpack a -") == CommandResult { stdout: "0: 1 2 3\n1: 3\n2:\n3: 0 3\n" }
    expect run_command("links a +3 001 -0") == CommandResult { stdout: "3: 0 3\n1: 3\n0: 1 2 3\n" }
    expect run_command("links a -", input: "001\n+3\n")
      == failure(1, "line 2: each line has to be one article's number, in digits")
    expect run_command("popular a --top 0") is CommandResult { exit_code: 2, stdout: "", .. }
    expect run_command("unpack a a --reversed")
      == failure(2, "the output would overwrite the input")
    expect run_command("pack - a", input: "0: 1\n1: 0 1 00\n")
      == failure(1, "article 1 links to 0 twice")

    // Neither of those refusals has touched the archive.
    expect run_command("backlinks a 3 2") == CommandResult { stdout: "3: 0 1 3\n2: 0\n" }
  })
}

test "spacing makes no difference to the archive or its report" with scenarios {
  with_tool(() => {
    (spaced, plain, summary) = each(
      ("0: 1\n1: 0\n\n", "0: 1\n1: 0\n", "2 articles, 2 links\n"),
      (" 0: 0", "0: 0\n", "1 article, 1 link\n"),
      ("0 : 0", "0: 0\n", "1 article, 1 link\n"),
      ("\n \t\n\r\n  ", "", "0 articles, 0 links\n"),
      ("\u{feff}\n", "", "0 articles, 0 links\n"),
      ("\u{feff}", "", "0 articles, 0 links\n"),
    )

    expected = run_command("pack - plain", input: plain)
    expect expected.exit_code == 0 and expected.stdout.starts_with(summary)
    write_file("in", spaced)
    expect run_command("pack {each("in", "-")} spaced", input: spaced) == expected
    expect read_file_bytes("spaced") == read_file_bytes("plain")
  })
}

test "a message's line number counts blank lines, which never stand for an article" with scenarios {
  with_tool(() => {
    (given, message) = each(
      (
        "0: 1\n\n\n2: 0\n",
        "line 4: each line has to begin with its article's number and a colon, counting from 0",
      ),
      ("\n\n0: 1\n \n1 : 0 x\n", "line 5: each link has to be an article's number"),
      ("0: 1\n\n", "article 0 links to 1, which doesn't exist"),
    )

    write_file("in", given)
    expect run_command("pack {each("in", "-")} a", input: given) == failure(1, message)
  })
}

test "a bad listing is refused, and no archive is saved" with scenarios {
  with_tool(() => {
    (given, message) = each(
      ("0: x\n", "line 1: each link has to be an article's number"),
      ("0: 1 1\n1:\n", "article 0 links to 1 twice"),
      ("0: 1\n", "article 0 links to 1, which doesn't exist"),
    )

    expect run_command("pack - a", input: given) == failure(1, message)
    expect read_file_bytes("a") is none
  })
}

test "an article that isn't there is refused" with scenarios {
  with_tool(() => {
    pack_sample()
    article = each(-1, 7, 1 << 32)
    expect run_command("links a 0 {article}")
      == failure(1, "there's no article {article}: the archive has 7, counting from 0")
  })
}

test "a truncated or damaged archive is refused, and nothing is written" with scenarios {
  with_tool(() => {
    pack_sample()
    var packed = read_file_bytes("a") else panic("pack saved nothing")
    write_file("short", packed[..packed.size - 1])
    packed[packed.size - 9] ^= 1
    write_file("flipped", packed)
    (name, message) = each(
      ("short", "the archive is cut short"),
      ("flipped", "the archive is damaged: its checksum doesn't match"),
      ("in", "this isn't an archive of links"),
    )

    expect run_command("links {name} 0") == failure(1, message)
    expect run_command("backlinks {name} 0") == failure(1, message)
    for input in ["0\n", ""] {
      expect run_command("links {name} -", input: input) == failure(1, message)
      expect run_command("backlinks {name} -", input: input) == failure(1, message)
    }

    expect run_command("orphans {name}") == failure(1, message)
    expect run_command("popular {name}") == failure(1, message)
    expect run_command("unpack {name} -") == failure(1, message)
    expect run_command("unpack {name} out") == failure(1, message)
    expect run_command("unpack {name} - --reversed") == failure(1, message)
    expect run_command("unpack {name} out --reversed") == failure(1, message)
    expect read_file_bytes("out") is none
  })
}

test "a missing input, or an output that is the input, exits with 2" with scenarios {
  with_tool(() => {
    expect run_command("unpack gone -") == failure(2, "\"gone\": no such file or folder")
    expect run_command(each("pack in ./in", "unpack in in"))
      == failure(2, "the output would overwrite the input")
    expect read_file("in") == sample
  })
}

test "whatever fails, the archive is the old one or the new one" with scenarios {
  with_tool(() => {
    expect run_command("pack - a", input: "0: 0\n").exit_code == 0
    check_all_or_nothing("pack in a", reads: ["unpack a -"])
  })
}

test "an archive in which a list copies from another segment is still read" with scenarios {
  set_time_limit(120s)
  with_tool(() => {
    last = archive.lists_per_segment
    write_file("a", chained(last + 1, first_copy: last))
    expect run_command("links a {last}") == CommandResult { stdout: "{last}: 0\n" }
    lines = List.filled_by(last + 1, article => "{article}: 0\n")
    expect run_command("unpack a -") == CommandResult { stdout: lines.join("") }
    expect run_command("popular a") == CommandResult { stdout: "0 {last}\n" }
  })
}

// Its last list copies from another segment, so it can't be read in pieces.
test "an archive that's opened whole answers in the order named, repeats included" with scenarios {
  set_time_limit(120s)
  with_tool(() => {
    last = archive.lists_per_segment
    write_file("a", chained(last + 1, first_copy: last))
    expect run_command("links a {last} 0 {last} {last} 7")
      == CommandResult { stdout: "{last}: 0\n0: 0\n{last}: 0\n{last}: 0\n7: 0\n" }
  })
}

// The last list makes no sense, and comes after more lines than are printed at once.
test "links prints nothing if the last of many articles can't be looked up" with scenarios {
  set_time_limit(120s)
  with_tool(() => {
    write_file("four", chained(5))
    expect run_command("links four -", input: "0\n".repeat(40_000) + "4\n")
      == failure(1, "the archive is damaged: its contents make no sense")
  })
}

test "both commands follow three copies, and refuse a fourth" with scenarios {
  with_tool(() => {
    write_file("three", chained(4))
    expect run_command("links three 3") == CommandResult { stdout: "3: 0\n" }
    expect run_command("unpack three -") == CommandResult { stdout: "0: 0\n1: 0\n2: 0\n3: 0\n" }

    write_file("four", chained(5))
    expect run_command(each("links four 4", "unpack four out"))
      == failure(1, "the archive is damaged: its contents make no sense")
    expect read_file_bytes("out") is none
  })
}

// Only the last list makes no sense, so what's printed shows how far ahead it had read.
test "unpack doesn't hold hundreds of long lines before it prints one" with scenarios {
  set_time_limit(120s)
  with_tool(() => {
    write_file("dense", chained(400, first_copy: 396, link_count: 400))
    outcome = run_command("unpack dense -")
    expect outcome.exit_code == 1
    expect outcome.stdout.starts_with("0: 0 1 2 ")
  })
}

test "an archive with far more links than bits is unpacked exactly" with scenarios {
  set_time_limit(120s)
  with_tool(() => {
    line = List.filled_by(1100, target => " {target}").join("")
    text = List.filled_by(1100, article => "{article}:{line}\n").join("")
    expect run_command("pack - dense", input: text).exit_code == 0
    expect run_command("unpack dense out") == CommandResult {}
    expect read_file("out") == text
  })
}

test "backlinks answers in the order named, or not at all" with scenarios {
  with_tool(() => {
    pack_sample()
    expect run_command("backlinks a 5 2 6 3 5")
      == CommandResult { stdout: "5: 0 1 5\n2: 0 1 2 3 6\n6:\n3: 3\n5: 0 1 5\n" }
    expect run_command("backlinks a").exit_code == 2
    article = each(7, -1, 1 << 32)
    expect run_command("backlinks a 2 {article}")
      == failure(1, "there's no article {article}: the archive has 7, counting from 0")
  })
}

test "a reversed listing can be packed, and reversing that gives the links again" with scenarios {
  with_tool(() => {
    pack_sample()
    reversed = "0: 2\n1: 0 5\n2: 0 1 2 3 6\n3: 3\n4:\n5: 0 1 5\n6:\n"
    expect run_command("unpack a - --reversed") == CommandResult { stdout: reversed }
    expect run_command("unpack a out --reversed") == CommandResult {}
    expect read_file("out") == reversed
    expect run_command("pack out b").exit_code == 0
    expect run_command("unpack b - --reversed") == run_command("unpack a -")
  })
}

test "an archive with fewer articles than sweeps is reversed" with scenarios {
  with_tool(() => {
    (given, reversed) = each(("", ""), ("0: 0\n", "0: 0\n"), ("0: 1\n1:\n", "0:\n1: 0\n"))
    expect run_command("pack - a", input: given).exit_code == 0
    expect run_command("unpack a out --reversed") == CommandResult {}
    expect read_file("out") == reversed
  })
}

test "whatever fails, a reversed listing replaces a file whole or not at all" with scenarios {
  set_time_limit(120s)
  with_tool(() => {
    pack_sample()
    check_all_or_nothing("unpack a in --reversed")
  })
}

test "a link to itself leaves an article an orphan, and there may be none" with scenarios {
  with_tool(() => {
    pack_sample()
    expect run_command("orphans a") == CommandResult { stdout: "3\n4\n6\n" }
    expect run_command("pack - b", input: each("", "0: 1\n1: 0\n")).exit_code == 0
    expect run_command("orphans b") == CommandResult {}
  })
}

test "popular leaves out orphans, and puts the lower number first in a tie" with scenarios {
  with_tool(() => {
    pack_sample()
    all = CommandResult { stdout: "2 4\n1 2\n5 2\n0 1\n" }
    expect run_command("popular a") == all
    expect run_command("popular a --top 4294967295") == all
    expect run_command("popular a --top 2") == CommandResult { stdout: "2 4\n1 2\n" }
    expect run_command("popular a --top 1") == CommandResult { stdout: "2 4\n" }
    for top in ["0", "-1", "4294967296", "1.5", "x", ""] {
      outcome = run_command("popular a --top {top}")
      expect outcome.exit_code == 2 and outcome.stdout == ""
    }
  })
}

test "popular prints ten articles unless it's told otherwise, and may print none" with scenarios {
  with_tool(() => {
    write_file("a", chained(12, first_copy: 12, link_count: 12))
    lines = List.filled_by(10, article => "{article} 11\n")
    expect run_command("popular a") == CommandResult { stdout: lines.join("") }
    expect run_command("pack - b", input: each("", "0: 0\n")).exit_code == 0
    expect run_command("popular b") == CommandResult {}
  })
}

test "a listing with no articles never replaces a file that has anything in it" with scenarios {
  with_tool(() => {
    pack_sample()
    expect run_command("pack - emptied", input: "").exit_code == 0
    write_file("one_byte", "\n")
    write_file("blank", "\u{feff}\n \t\r\n")
    to = each("a", "emptied", "one_byte")
    had = read_file_bytes(to)
    expect run_command("pack {each("-", "blank")} {to}", input: "")
      == failure(1, "the listing has no articles, so it won't replace a file that isn't empty")
    expect read_file_bytes(to) == had
  })
}

test "a listing with no articles packs under a new name, or over no bytes" with scenarios {
  with_tool(() => {
    write_file("b", "")
    table = """
      0 articles, 0 links

      bits per link         as numbered     renumbered
        link lists                    -              -
        index                         -              -
        original numbers              -              -
        codes and header              -              -
        total                         -              -
      bytes                         102            102

      The archive keeps the original numbers, since renumbering saves nothing.
      """

    to = each("b", "new")
    expect run_command("pack - {to}", input: "") == CommandResult { stdout: "{table}\n" }
    expect run_command("unpack {to} -") == CommandResult {}
  })
}

test "a list on standard input is answered in its order, and may be empty" with scenarios {
  with_tool(() => {
    pack_sample()
    expect run_command("links a -", input: "5\n0\n4\n5\n")
      == CommandResult { stdout: "5: 1 5\n0: 1 2 5\n4:\n5: 1 5\n" }
    expect run_command("links a -", input: "2\n2\n4\n2\n0\n4\n")
      == CommandResult { stdout: "2: 0 2\n2: 0 2\n4:\n2: 0 2\n0: 1 2 5\n4:\n" }
    expect run_command("links a 2 2 2 7")
      == failure(1, "there's no article 7: the archive has 7, counting from 0")
    expect run_command("backlinks a -", input: "\u{feff}2\r\n\r\n \t6 \n  \n3\t\n1")
      == CommandResult { stdout: "2: 0 1 2 3 6\n6:\n3: 3\n1: 0 5\n" }
    for input in ["", "\n \n", "\u{feff}"] {
      expect run_command("links a -", input: input) == CommandResult {}
      expect run_command("backlinks a -", input: input) == CommandResult {}
    }
  })
}

test "an empty list is fine for an archive that has no articles" with scenarios {
  with_tool(() => {
    expect run_command("pack - a", input: "").exit_code == 0
    expect run_command(each("links a -", "backlinks a -"), input: "") == CommandResult {}
  })
}

test "a list with a bad line, or an article that isn't there, gets no lines" with scenarios {
  with_tool(() => {
    pack_sample()
    command = each("links a -", "backlinks a -")
    (input, message) = each(
      ("\n\n3 4\n", "line 3: each line has to be one article's number, in digits"),
      ("0\n-1\n", "line 2: each line has to be one article's number, in digits"),
      ("7\n", "there's no article 7: the archive has 7, counting from 0"),
      ("0\n4294967296\n", "there's no article 4294967296: the archive has 7, counting from 0"),
      ("18446744073709551617\n", "line 1: no article has so large a number"),
    )

    expect run_command(command, input: input) == failure(1, message)
  })
}

test "zeros after good lines are refused by their line's number" with scenarios {
  with_tool(() => {
    pack_sample()
    zeros = "\u{0}".repeat(8)
    expect run_command("pack - a", input: "0: 1\n\n1: 0{zeros}")
      == failure(1, "line 3: each link has to be an article's number")
    expect run_command("backlinks a -", input: "1\n{zeros}")
      == failure(1, "line 2: each line has to be one article's number, in digits")
  })
}

// The small archive has no article 5.
type SmallArticle = Int where 0 <= it <= 5

test "articles get the same outcome from standard input as from the command line" (
  first: SmallArticle,
  rest: List<SmallArticle>,
) with scenarios {
  set_time_limit(120s)
  with_tool(() => {
    write_file("a", small_archive())
    numbers = ["{first}"] + rest.map(article => "{article}")
    for command in ["links", "backlinks"] {
      expect run_command("{command} a -", input: numbers.join("\n"))
        == run_command("{command} a {numbers.join(" ")}")
    }
  })
}

test "the articles on a command line are integers, or a - that stands alone" with scenarios {
  with_tool(() => {
    pack_sample()
    command = each("links", "backlinks")
    expect run_command("{command} a +3 004 -0") == run_command("{command} a 3 4 0")
    for (operands, message) in [
      ("1 -", "- has to stand alone, in place of ARTICLES"),
      ("- 1", "- has to stand alone, in place of ARTICLES"),
      ("- -", "- has to stand alone, in place of ARTICLES"),
      ("", "too few arguments for ARCHIVE ARTICLES...: expected at least 2"),
      ("1 x", "ARTICLES has to be an integer"),
      ("+", "ARTICLES has to be an integer"),
      ("9223372036854775808", "ARTICLES is out of range"),
      ("-9223372036854775809", "ARTICLES is out of range"),
    ] {
      expect run_command("{command} a {operands}", input: "2\n")
        == failure(2, "{message} (see --help)")
    }
  })
}

test "an archive that the first release made says what links to each article" with scenarios {
  set_time_limit(120s)
  with_tool(() => {
    write_file("a", first_release)
    graph = first_release_graph()
    lines = plain_backlinks.articles(graph).map(article => {
      sources = plain_backlinks.backlinks(graph, article).map(source => " {source}")
      "{article}:{sources.join("")}\n"
    })

    orphans = plain_backlinks.orphans(graph).map(article => "{article}\n")
    popular = plain_backlinks.popular(graph, 10).map(((article, count)) => "{article} {count}\n")
    expect run_command("unpack a - --reversed") == CommandResult { stdout: lines.join("") }
    expect run_command("backlinks a 7 0") == CommandResult { stdout: lines[7] + lines[0] }
    expect run_command("orphans a") == CommandResult { stdout: orphans.join("") }
    expect run_command("popular a") == CommandResult { stdout: popular.join("") }
  })
}

// Only the last list makes no sense, and a plain unpack prints lines before it gets there.
test "a forged list gets no answer about what links anywhere" with scenarios {
  set_time_limit(120s)
  with_tool(() => {
    write_file("forged", chained(400, first_copy: 396, link_count: 400))
    refusal = failure(1, "the archive is damaged: its contents make no sense")
    expect run_command("backlinks forged 0") == refusal
    expect run_command("orphans forged") == refusal
    expect run_command("popular forged") == refusal
    expect run_command("unpack forged - --reversed") == refusal
    expect run_command("unpack forged out --reversed") == refusal
    expect read_file_bytes("out") is none
  })
}

type Spoiling = signature(at: u8, bit: u8) | stated_size(bit: u8) | cut(by: u16) | padded(by: u16)

// Returns a spoiled archive, and what's wrong with it. Its table of original numbers alone is more
// than a refusal may read.
fn spoiled(how: Spoiling) -> (List<u8>, Damage) {
  var file = packed(graph_of(List.filled(6000, List<u32>())), shuffled(6000, 1))
  match how {
    :signature(at, bit) => {
      file[at % 8] ^= u8(1) << (bit % 8)
      (file, :not_an_archive)
    }
    :stated_size(bit) => {
      stated = u64(file.size) ^ (u64(1) << (bit % 64))
      file.store_le64(8, stated)
      (file, if stated > u64(file.size) { :truncated } else { :too_long })
    }
    :cut(by) => (copy file[..file.size - 1 - Int(by) % file.size], :truncated)
    :padded(by) => (file + List.filled(Int(by) + 1, u8(0)), :too_long)
  }
}

type ArchiveCommand = links | unpack | unpack_reversed | backlinks | orphans | popular

// Returns what the command finds wrong with an archive. It's called without the simulated machine,
// so that its reads can be counted.
fn ArchiveCommand.refusal(self, from: Path) -> Damage? {
  {
    match self {
      :links => print_links(from, [0])
      :unpack => unpack(from, "out")
      :unpack_reversed => unpack_reversed(from, "out")
      :backlinks => print_backlinks(from, [0])
      :orphans => print_orphans(from)
      :popular => print_popular(from, 10)
    }

    none
  } catch Damage(found) {
    found
  }
}

test "only the first bytes are read of a file with the wrong start or the wrong size" (
  how: Spoiling,
) with Fs, Disk, FileInfo, FileControl = FakeDisk.new() {
  (file, damage) = spoiled(how)
  Fs.files["wrong"] = file
  for command in ArchiveCommand.all {
    read_before = bytes_read()
    expect command.refusal("wrong") == damage
    expect bytes_read() - read_before <= 8192
  }
}
