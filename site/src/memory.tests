fn memory_of(valleys: [u32]) -> Memory {
  var memory = Memory()
  memory.refresh(valleys.map(valley => Wait { valley, width: 5000 }))
  memory
}

test "a new valley is the next higher one that isn't remembered, round past the last" {
  memory = memory_of([0, 2, 3, 5, 4_294_967_295])
  expect [1, 3, 4, 4_294_967_294].map(current => memory.next_new(u32(current))) == [4, 4, 6, 1]
}

test "the list is in order of number, and has the deepest of each valley's waits" {
  var memory = Memory()
  memory.refresh([(10, 7), (9, 5), (10, 8), (10, 6)].map(((valley, width)) => Wait {
    valley: u32(valley),
    width,
  }))

  memory.note(Wait { valley: 100, width: 3 })
  memory.note(Wait { valley: 9, width: 6 })
  expect memory.list(2).map(wait => (Int(wait.valley), Int(wait.width)))
    == [(2, 0), (9, 6), (10, 8), (100, 3)]
}
