fn route(across: Int, along: Int) -> Text {
  path_to(Avenue.toward(across, along).fraction()).map(branch => branch.fork().name()).join(" ")
}

expect route(2, 5) == "1/1 1/2 1/3 2/5"
expect route(13, 8) == "1/1 2/1 3/2 5/3 8/5 13/8"
expect route(0, 1) == "" and route(1, 0) == ""

test "every other avenue has a fork of its own" (across: u8, along: u8) {
  name = Avenue.toward(1 + Int(across), 1 + Int(along)).fraction()
  expect path_to(name).last()?.fork() == name
}

// These are the highest forks that zooming reaches.
expect path_to(Avenue.toward(1, 767).fraction()).size == 767
expect route(767, 1).ends_with("765/1 766/1 767/1")
