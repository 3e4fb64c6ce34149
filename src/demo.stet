// The everyday run, all in memory: make up an encyclopaedia, pack it, and time some lookups.
import random
import ./archive { Archive, Lookup }
import ./compressor
import ./invent
import ./report

const max_lookups = 100_000

pub fn run(link_count: u32, seed: u64) {
  start = Clock.monotonic()
  graph = invent.encyclopaedia(link_count, seed)
  invented = Clock.monotonic()
  (sealed, comparison) = compressor.compress(graph)
  packed = Clock.monotonic()

  Console.print(report.describe(graph, comparison))
  Console.print("Every link was unpacked and matched the original.")
  Console.print(
    "Making it up took {seconds(invented - start)}, and packing it {seconds(packed - invented)}."
  )
  if graph.article_count() > 0 {
    micros = time_lookups(archive.open(sealed), seed)
    Console.print("Looking up a random article takes {micros.to_fixed(2)} microseconds.")
  }
}

fn seconds(duration: Duration) -> Text { "{duration.float_seconds().to_fixed(1)} s" }

// Returns the mean time of a lookup, in microseconds.
fn time_lookups(opened: Archive, seed: u64) -> F64 {
  lookup_count = min(Int(opened.article_count()), max_lookups)
  var rng = random.new(seed), lookup = Lookup.new()
  start = Clock.monotonic()
  for _ in 0..lookup_count {
    opened.look_up(u32(rng.below(opened.article_count())), edit lookup)
  }

  (Clock.monotonic() - start).float_seconds() * 1e6 / F64(lookup_count)
}
