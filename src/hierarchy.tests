fn place(code: Int, parent: Int?) -> Place { Place { code, parent, name: "地{code}" } }

test "a region comes before its contents, even if it was listed after them" {
  nodes = arrange([place(5, 3), place(2, none), place(3, 1), place(4, 1), place(1, none)])
  expect nodes.map(node => node.code) == [2, 1, 3, 5, 4]
  expect nodes.map(node => node.child_count) == [0, 2, 1, 0, 0]
  expect nodes[3].outer_names == ["地1", "地3"]
}

test "a region has the towns at every depth below it" {
  nodes = arrange([place(1, none), place(2, 1), place(3, 2), place(4, 2), place(5, 1)])
  expect nodes.map(node => node.towns) == [[3, 4, 5], [3, 4], [3], [4], [5]]
}

test "a list that isn't a tree is refused" {
  expect arrange([place(1, none), place(1, none)]) fails :repeated_code(1)
  expect arrange([place(1, none), place(2, 9)]) fails :unknown_parent(2)
  expect arrange([place(1, 1)]) fails :parent_cycle(1)
  expect arrange([place(1, none), place(2, 3), place(3, 2)]) fails :parent_cycle(2)
}

expect arrange([]).is_empty()
