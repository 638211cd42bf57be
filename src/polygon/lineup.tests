type Change = move_to(u8) | add(u8) | remove(u8)

test "a lineup acts as one list does" (changes: List<Change>) {
  var lineup = Lineup(longest: each(1, 2, 5)), plain = List<Int>(), cursor = 0, added = 0
  for change in changes {
    match change {
      :move_to(place) => {
        cursor = Int(place) % (plain.size + 1)
        lineup.move_past(edge => plain[..cursor].has(edge))
      }
      :add(times) => for _ in 0..=Int(times) % 8 {
        lineup.add_left(added)
        plain.insert(cursor, added)
        (cursor, added) = (cursor + 1, added + 1)
      }
      :remove(times) => for _ in 0..min(Int(times) % 8 + 1, plain.size - cursor) {
        lineup.remove_right()
        _ = plain.remove(cursor)
      }
    }

    expect lineup.left() == plain.get(cursor - 1) and lineup.right() == plain.get(cursor)
    expect lineup.lists.flat_map(list => copy list) == plain
    expect lineup.lists.all(list => list.size <= lineup.longest)
  }
}
