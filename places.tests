test "a place is found again after what came before it is made into a node" {
  var places = Places.new()
  places.add_leaf()
  places.add_leaf()
  checkpoint = places.end()
  expect places.first_after(checkpoint, 0) == 2

  places.add_node(0)
  places.add_node(1)
  places.add_leaf()
  expect places.starts.map(start => "{start.leaves},{start.empty_nodes}") == ["0,0", "2,0", "2,1"]
  expect places.first_after(checkpoint, 0) == 1
}
