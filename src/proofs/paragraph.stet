// Why filling each line in turn needs no more lines than any other way of breaking a name.
part of paragraph

// No line that begins at `start` or earlier gets past `end`, and if any gets past `start`, then
// `end` isn't in the middle of a word.
spec fn is_farthest(name: [Letter], face: Face, width: Int, start: Int, end: Int) -> Bool {
  every from in 0..start + 1 {
    every to in start + 1..name.size + 1 {
      if is_a_line(name, from, to, face, width) {
        end >= to and (end == name.size or is_a_break(name, end))
      }
    }
  }
}

// Whether `count` lines that reach letter `at` have got as far as that many lines of `ends` do.
spec fn is_ahead_of(ends: [Size], count: Int, at: Int) -> Bool {
  0 <= count <= ends.size and (count == 0 or at >= ends[count - 1])
}

// Taking as much as fits on each line never falls behind another way of breaking the name.
proof fn stays_ahead(
  ends: [Size],
  name: [Letter],
  face: Face,
  width: Int,
  count: Size,
  start: Size,
  end: Size,
  line: Strip,
) {
  require start <= end <= name.size and (start < end or (name.is_empty() and count == 0))
  require can_end_at(ends, name, face, width) and is_ahead_of(ends, count, start)
  require is_farthest(name, face, width, start, end)
  require face.has_set(name[start..end], line) and (line.width <= width or end <= start + 1)
  claim line.width <= width and is_ahead_of(ends, count + 1, end)
  claim end == name.size or is_a_break(name, end)

  // This is the other way's line that has letter `start`.
  rival = ends.find_where(each => each > start) else 0
  from = if rival == 0 { 0 } else { ends[rival - 1] }
  prove is_a_line(name, from, ends[rival], face, width)
  prove end >= ends[rival]
  prove count < ends.size
  prove every i in rival..ends.size { ends[i] > start or name.is_empty() }
  if end == ends[rival] { part_is_no_wider(face, name, from, start, end, end) }
}
