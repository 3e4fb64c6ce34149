import system { FakeDisk }
import ./samples { graph_of }

with Fs, Disk, FileInfo, FileControl = FakeDisk.new()

test "no line is lost between the pieces that are read" {
  count = piece_size / 4
  io.save("listing", List.filled_by(count, i => "{i}: {i / 2}\n").join(""))
  expect read("listing") == graph_of(List.filled_by(count, i => [u32(i / 2)]))
}

test "a line may be longer than a piece" {
  io.save("listing", "0: 1{" ".repeat(2 * piece_size)}0\n1: 1")
  expect read("listing") == graph_of([[0, 1], [1]])
}
