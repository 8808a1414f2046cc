fn buffered(take events: List<Event<Text, Int>>) -> Buffer<Text, Int> {
  var buffer = Buffer<Text, Int>.new()
  for event in take events { buffer.push(event, 1) }
  buffer
}

test "buffered events read back as a tree" {
  buffer =
    buffered([:open("a"), :open("b"), :close, :leaf("c", 1), :close, :leaf("c", 2), :leaf("c", 3)])
  name: Text = "root"
  root = container(name, buffer.contents())
  expect root.children().map(child => "{child.name}") == ["a", "c", "c"]
  expect root.inner_events().size == 7
  expect root.child("c")?.value == 2
  expect root.child("b") is none

  a = try root.child("a")
  expect a.value is none
  expect a.inner_events() == [:open("b"), :close, :leaf("c", 1)]
  expect a.child("c")?.value == 1
  expect a.children().all(child => child.children().count() == 0)
}
