// These tests run the real main on a simulated machine. This file sets that up, and has the rules
// that several commands share. main_pack, main_links and main_backlinks have the rest.
import server/scenarios {
  CommandResult, check_all_or_nothing, read_file, read_file_bytes, run_command, write_file,
}
import system { FakeDisk }
import ./samples { bytes_read, chained, graph_of, packed, shuffled }

// It has links to self, an article with no links, orphans, and a tie in popularity.
pub const sample = "0: 1 2 5\n1: 2 5\n2: 0 2\n3: 2 3\n4:\n5: 1 5\n6: 2\n"

// Runs a test's commands on a machine that has the sample in the file "in".
pub fn with_tool(scene: fn()) {
  scenarios.run(main, autostart: false, files: [("in", sample)], scene)
}

// Packs the sample as the file "a".
pub fn pack_sample() { expect run_command("pack in a").exit_code == 0 }

pub fn failure(exit_code: Int, message: Str) -> CommandResult {
  CommandResult { exit_code, stderr: "linkpack: {message}\n" }
}

// ## Command lines

test "a wrong command line exits with 2" with scenarios {
  with_tool(() => {
    expect run_command(each("", "generate", "generate - --links -1")).exit_code == 2
  })
}

test "odd spellings in a listing and a command line are read, or refused" with scenarios {
  with_tool(() => {
    write_file("in", "00: 3\u{c}1\r002\n1:3\n2:\n3: 3 0")
    table = """
      4 articles, 6 links

      bits per link         as numbered     renumbered
        link lists                 2.67           2.67
        index                      4.00           4.00
        original numbers           0.00           1.33
        codes and header         146.67         146.67
        total                    153.33         154.67
      bytes                         115            116

      The archive keeps the original numbers, since renumbering saves nothing.
      """

    expect run_command("pack in a") == CommandResult { stdout: "{table}\n" }
    expect run_command("unpack a -") == CommandResult { stdout: "0: 1 2 3\n1: 3\n2:\n3: 0 3\n" }
    expect run_command("links a +3 001 -0") == CommandResult { stdout: "3: 0 3\n1: 3\n0: 1 2 3\n" }
    expect run_command("links a -", input: "001\n+3\n")
      == failure(1, "line 2: each line has to be one article's number, in digits")
    expect run_command("popular a --top 0") is CommandResult { exit_code: 2, stdout: "", .. }
    expect run_command("unpack a a --reversed")
      == failure(2, "the output would overwrite the input")
    expect run_command("pack - a", input: "0: 1\n1: 0 1 00\n")
      == failure(1, "article 1 links to 0 twice")

    // Neither of those refusals has touched the archive.
    expect run_command("backlinks a 3 2") == CommandResult { stdout: "3: 0 1 3\n2: 0\n" }
  })
}

// ## Files

test "a missing input, or an output that is the input, exits with 2" with scenarios {
  with_tool(() => {
    expect run_command("unpack gone -") == failure(2, "\"gone\": no such file or folder")
    expect run_command(each("pack in ./in", "unpack in in"))
      == failure(2, "the output would overwrite the input")
    expect read_file("in") == sample
  })
}

test "whatever fails, the archive is the old one or the new one" with scenarios {
  with_tool(() => {
    expect run_command("pack - a", input: "0: 0\n").exit_code == 0
    check_all_or_nothing("pack in a", reads: ["unpack a -"])
  })
}

test "whatever fails, a reversed listing replaces a file whole or not at all" with scenarios {
  set_time_limit(120s)
  with_tool(() => {
    pack_sample()
    check_all_or_nothing("unpack a in --reversed")
  })
}

// ## Wrong and damaged archives

test "a truncated or damaged archive is refused, and nothing is written" with scenarios {
  with_tool(() => {
    pack_sample()
    var packed = read_file_bytes("a") else panic("pack saved nothing")
    write_file("short", packed[..packed.size - 1])
    packed[packed.size - 9] ^= 1
    write_file("flipped", packed)
    (name, message) = each(
      ("short", "the archive is cut short"),
      ("flipped", "the archive is damaged: its checksum doesn't match"),
      ("in", "this isn't an archive of links"),
    )

    expect run_command("links {name} 0") == failure(1, message)
    expect run_command("backlinks {name} 0") == failure(1, message)
    for input in ["0\n", ""] {
      expect run_command("links {name} -", input: input) == failure(1, message)
      expect run_command("backlinks {name} -", input: input) == failure(1, message)
    }

    expect run_command("orphans {name}") == failure(1, message)
    expect run_command("popular {name}") == failure(1, message)
    expect run_command("unpack {name} -") == failure(1, message)
    expect run_command("unpack {name} out") == failure(1, message)
    expect run_command("unpack {name} - --reversed") == failure(1, message)
    expect run_command("unpack {name} out --reversed") == failure(1, message)
    expect read_file_bytes("out") is none
  })
}

type Spoiling = signature(at: u8, bit: u8) | stated_size(bit: u8) | cut(by: u16) | padded(by: u16)

// Returns a spoiled archive, and what's wrong with it. Its table of original numbers alone is more
// than a refusal may read.
fn spoiled(how: Spoiling) -> (List<u8>, Damage) {
  var file = packed(graph_of(List.filled(6000, List<u32>())), shuffled(6000, 1))
  match how {
    :signature(at, bit) => {
      file[at % 8] ^= u8(1) << (bit % 8)
      (file, :not_an_archive)
    }
    :stated_size(bit) => {
      stated = u64(file.size) ^ (u64(1) << (bit % 64))
      file.store_le64(8, stated)
      (file, if stated > u64(file.size) { :truncated } else { :too_long })
    }
    :cut(by) => (copy file[..file.size - 1 - Int(by) % file.size], :truncated)
    :padded(by) => (file + List.filled(Int(by) + 1, u8(0)), :too_long)
  }
}

type ArchiveCommand = links | unpack | unpack_reversed | backlinks | orphans | popular

// Returns what the command finds wrong with an archive. It's called without the simulated machine,
// so that its reads can be counted.
fn ArchiveCommand.refusal(self, from: Path) -> Damage? {
  {
    match self {
      :links => print_links(from, [0])
      :unpack => unpack(from, "out")
      :unpack_reversed => unpack_reversed(from, "out")
      :backlinks => print_backlinks(from, [0])
      :orphans => print_orphans(from)
      :popular => print_popular(from, 10)
    }

    none
  } catch Damage(found) {
    found
  }
}

test "only the first bytes are read of a file with the wrong start or the wrong size" (
  how: Spoiling,
) with Fs, Disk, FileInfo, FileControl = FakeDisk.new() {
  (file, damage) = spoiled(how)
  Fs.files["wrong"] = file
  for command in ArchiveCommand.all {
    read_before = bytes_read()
    expect command.refusal("wrong") == damage
    expect bytes_read() - read_before <= 8192
  }
}

// ## Forged archives

test "both commands follow three copies, and refuse a fourth" with scenarios {
  with_tool(() => {
    write_file("three", chained(4))
    expect run_command("links three 3") == CommandResult { stdout: "3: 0\n" }
    expect run_command("unpack three -") == CommandResult { stdout: "0: 0\n1: 0\n2: 0\n3: 0\n" }

    write_file("four", chained(5))
    expect run_command(each("links four 4", "unpack four out"))
      == failure(1, "the archive is damaged: its contents make no sense")
    expect read_file_bytes("out") is none
  })
}

// The last list makes no sense, and comes after more lines than are printed at once.
test "links prints nothing if the last of many articles can't be looked up" with scenarios {
  set_time_limit(120s)
  with_tool(() => {
    write_file("four", chained(5))
    expect run_command("links four -", input: "0\n".repeat(40_000) + "4\n")
      == failure(1, "the archive is damaged: its contents make no sense")
  })
}

// Only the last list makes no sense, and a plain unpack prints lines before it gets there.
test "a forged list gets no answer about what links anywhere" with scenarios {
  set_time_limit(120s)
  with_tool(() => {
    write_file("forged", chained(400, first_copy: 396, link_count: 400))
    refusal = failure(1, "the archive is damaged: its contents make no sense")
    expect run_command("backlinks forged 0") == refusal
    expect run_command("orphans forged") == refusal
    expect run_command("popular forged") == refusal
    expect run_command("unpack forged - --reversed") == refusal
    expect run_command("unpack forged out --reversed") == refusal
    expect read_file_bytes("out") is none
  })
}
