const two_papers = Demand {
  sizes: [5, 3, 4],
  wants: [Want { files: [0, 1], worth: 1, room: 8 }, Want { files: [0, 2], worth: 1, room: 12 }],
}

test "a shared file is queued once, and the last byte of the room can be used" {
  expect line_up(two_papers, [0, 1]) == [
    Slot { file: 0, want: 0, end: 5 },
    Slot { file: 1, want: 0, end: 8 },
    Slot { file: 2, want: 1, end: 12 },
  ]
}

test "only the chosen wants' files are queued" {
  expect line_up(two_papers, [1])
    == [Slot { file: 0, want: 1, end: 5 }, Slot { file: 2, want: 1, end: 9 }]
}

test "a queue that would make a want late is refused" { expect line_up(two_papers, [1, 0]) is none }

test "a file that's put first keeps its want, and is only queued for a chosen one" {
  expect line_up(two_papers, [1], Set.of([1, 2]))
    == [Slot { file: 2, want: 1, end: 4 }, Slot { file: 0, want: 1, end: 9 }]
}

test "a file isn't put first if that would make a want late" {
  expect line_up(two_papers, [0, 1], Set.of([2])) is none
}
