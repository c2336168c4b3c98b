test "a wrapper lives as long as an object that leads to it" {
  var objects = Objects {}
  pool = objects.create()
  connection = objects.create()
  socket = objects.open(0)
  objects.set(pool, 0, :object(connection))
  objects.set(connection, 0, :object(socket))
  objects.collect([pool], 1)
  expect objects.resource(socket).state == :open

  expect objects.set(pool, 0, :number(0)) == :object(connection)
  objects.collect([pool], 2)
  objects.collect([], 3)
  expect objects.resource(socket).state == :cleaned_up(2)
}

test "neither a handle nor a dead cycle keeps a wrapper alive" {
  var objects = Objects {}
  holder = objects.create()
  wrapper = objects.open(0)
  objects.set(holder, 0, :handle(Handle { wrapper, taken_at: 0 }))
  objects.set(wrapper, 0, :object(wrapper))
  objects.collect([holder], 1)
  expect objects.resource(wrapper).state == :cleaned_up(1)
}

test "a resource that the program closed isn't cleaned up again" {
  var objects = Objects {}
  wrapper = objects.open(0)
  objects.close(wrapper)
  objects.collect([], 1)
  expect objects.resource(wrapper).state == :closed_by_program
}

type Small = Size where it < 6

test "exactly the unreachable wrappers are cleaned up" (
  links: List<(Small, Small)>,
  roots: List<Small>,
) {
  var objects = Objects {}
  for _ in 0..6 { _ = objects.open(0) }
  for field, (from, to) in links { objects.set(from, field, :object(to)) }

  var reached = Set.of(roots)
  for _ in 0..6 {
    for (from, to) in links {
      if reached.has(from) { reached.add(to) }
    }
  }

  objects.collect(roots.map(root => ObjectId(root)), 1)
  for id in 0..6 {
    expect (objects.resource(id).state == :open) == reached.has(Small(id))
  }
}
