const dot = Rect(0, 0, 1, 1)

test "a tree is flattened with each box before its descendants" {
  frame = Frame(320, Box("page", dot, [Box("header", dot, [Box("logo", dot)]), Box("main", dot)]))
  expect frame.nodes.map(node => node.name) == [viewport, "page", "header", "logo", "main"]
  expect frame.nodes.map(node => node.parent) == [0, 0, 1, 2, 1]
  expect frame.nodes.map(node => node.end) == [5, 5, 4, 4, 5]
  expect frame.nodes[1].children == [2, 4]
  expect frame.position("logo") == 3 and frame.position("footer") is none
  expect frame.holds(1, 3) and frame.holds(2, 2) and not frame.holds(2, 4) and not frame.holds(3, 2)
}

test "a name can't be used twice, even in different branches" {
  name = each("page", "logo", viewport)
  root = Box("page", dot, [Box("header", dot, [Box("logo", dot)]), Box(name, dot)])
  expect Frame(320, root) fails BadBox { name, width: 320, flaw: :repeated_name }
}

test "a size can be zero, but not negative" {
  expect Frame(320, Box("page", Rect(0, 0, 0, 0))) succeeds
  rect = each(Rect(0, 0, -1, 5), Rect(0, 0, 5, -1))
  expect Frame(320, Box("page", rect)) fails BadBox { flaw: :negative_size, .. }
}

test "an edge can be at the limit, but not past it" {
  limit = max_coordinate
  expect Frame(320, Box("page", Rect(-limit, -limit, 2 * limit, 2 * limit))) succeeds
  rect = each(Rect(limit, 0, 1, 1), Rect(0, -limit - 1, 1, 1), Rect(1, 0, Int.max_value(), 1))
  expect Frame(320, Box("page", rect)) fails BadBox { flaw: :out_of_range, .. }
}

test "a refusal names the box and the width" {
  expect "{BadBox { name: "logo", width: 12, flaw: :negative_size }}"
    == "at width 12, logo has a negative size"
  expect "{BadBox { name: "logo", width: 12, flaw: :repeated_name }}"
    == "at width 12, logo has a name that's already in use"
}
