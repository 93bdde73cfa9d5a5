import ./samples { Moves, evening_after }

fn shelf_of(walks: [Moves]) -> Shelf {
  var shelf = Shelf()
  shelf.add(:sentence("An earlier\none."))
  for moves in walks { shelf.add(:evening(evening_after(moves))) }
  shelf
}

type Walks = List<Moves> where it.size <= 5

test "the shelf reads back as it was saved" (walks: Walks) {
  expect read_shelf(write_shelf(shelf_of(walks))) == shelf_of(walks)
  expect read_shelf(write_shelf(Shelf())) == Shelf()
}

test "an evening that's cut off anywhere costs only itself, and its line is kept" (
  walks: Walks,
  which: u8,
  cut: u16,
) {
  var others = copy shelf_of(walks).entries
  var lines = write_shelf(shelf_of(walks)).lines().map(line => "{line}")
  number = Int(which) % lines.size
  lines[number].truncate(1 + Int(cut) % (lines[number].size - 1))
  _ = others.remove(number)
  damaged = read_shelf(lines.join("\n")) else panic("the whole shelf was lost")
  expect damaged.entries == others and damaged.unreadable == [lines[number]]
  expect read_shelf(write_shelf(damaged)) == damaged
}
