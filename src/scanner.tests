import ./samples { rows_of }

fn spelled(lists: [List<u32>], first: Int) -> List<u8> {
  var text = ""
  for i, links in lists {
    text.add("{first + i}:{links.map(link => " {link}").join("")}\n")
  }

  text.into_bytes()
}

test "it reads numbers of up to eight digits, however they fall in a block" (
  drawn: List<List<(u32, u8)>>,
  first: u16,
) {
  lists = drawn.map(list => list.map(((number, digits)) => number % u32(10.pow(digits % 9)))) + [[]]
  expect scan(spelled(lists, first), first) == rows_of(lists)
}

test "it reads a line that's longer than a batch" {
  lists = [List.filled_by(3 * batch_size, i => u32(i % 10)), [99_999_999]]
  expect scan(spelled(lists, 7), 7) == rows_of(lists)
}

test "it gives up on any other spelling" {
  text = each(
    "0: 1",
    "0:1\n",
    "0:  1\n",
    "0: 1 \n",
    " 0: 1\n",
    ": 1\n",
    "0 : 1\n",
    "0: 1\r\n",
    "0:\t1\n",
    "0::\n",
    "0: 1:\n1\n",
    "0:\n\n",
    "0:\n2:\n",
    "1:\n",
    "0: 100000000\n",
    "0: x\n",
    "\n",
  )

  expect scan(text, 0) is none
}
