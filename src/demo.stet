// The everyday run, all in memory: make up an encyclopaedia, pack it, and time some lookups.
import cores
import io
import random
import ./archive { Archive, Lookup }
import ./compressor
import ./finder { Finder }
import ./invent
import ./report

const max_lookups = 100_000
const batch_count = 16

pub fn run(link_count: u32, seed: u64) {
  start = Clock.monotonic()
  graph = invent.encyclopaedia(link_count, seed)
  invented = Clock.monotonic()
  (sealed, comparison) = compressor.compress(graph)
  packed = Clock.monotonic()

  var lines: List<Text> = [
    report.describe(graph, comparison),
    "Every link was unpacked and matched the original.",
    "Making it up took {seconds(invented - start)}, and packing it {seconds(packed - invented)}.",
  ]

  if graph.article_count() > 0 {
    micros = time_lookups(archive.open(sealed), seed)
    lines.push("Looking up a random article takes {micros.to_fixed(2)} microseconds.")
  }

  io.with_stdout(add => for line in lines { add("{line}\n") })
}

fn seconds(duration: Duration) -> Text { "{duration.float_seconds().to_fixed(1)} s" }

// Returns the mean time of a lookup, in microseconds. Each batch is timed on a core of its own.
fn time_lookups(opened: Archive, seed: u64) -> F64 {
  finder = Finder.new(opened)
  batch_size = min(Int(opened.article_count()), max_lookups).ceil_div(batch_count)
  times = cores.map(List.filled_by(batch_count, batch => batch), batch => {
    var rng = random.stream(seed, batch), lookup = Lookup.new()
    start = Clock.monotonic()
    for _ in 0..batch_size {
      finder.look_up(rng.below(opened.article_count()), edit lookup)
    }

    (Clock.monotonic() - start).float_seconds()
  })

  times.sum() * 1e6 / F64(batch_size * batch_count)
}
