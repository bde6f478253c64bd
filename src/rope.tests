fn is_balanced(rope: Rope) -> Bool {
  :branch(left, right) = rope.shape else return true
  (left.height - right.height).abs() <= 1 and is_balanced(left.value) and is_balanced(right.value)
}

test "a rope agrees with a list, and stays balanced" (splices: List<(u16, u8, u8)>) {
  var rope = of([]), model = List<Cell>(), next_id = 0
  for (position, removed, inserted) in splices {
    from = Int(position) % (model.size + 1)
    to = min(from + removed, model.size)
    cells = List.filled_by(inserted, i => Cell { char: 'a', id: next_id + i })
    next_id += inserted
    rope = rope.spliced(from, to, cells)
    model = model[..from] + cells + model[to..]
    expect rope.slice(0, rope.size) == model
    expect rope.slice(from, from + inserted) == cells
    expect is_balanced(rope.value)
  }
}

test "typing at one end keeps the tree shallow" {
  at_start = each(true, false)
  var rope = of([])
  for id in 0..5000 {
    at = if at_start { 0 } else { rope.size }
    rope = rope.spliced(at, at, [Cell { char: 'a', id }])
  }

  expect is_balanced(rope.value) and rope.height <= 12
}
