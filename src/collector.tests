import ./objects { Handle, Objects }

test "a wrapper lives as long as an object that leads to it" {
  var objects = Objects.new(), collector = Collector {}
  pool = objects.create()
  connection = objects.create()
  socket = objects.open(0, 1)
  objects.set(pool, 0, :object(connection))
  objects.set(connection, 0, :object(socket))
  collector.collect(objects.all, [pool], 1)
  expect collector.cleaned_up_at(socket) is none

  expect objects.set(pool, 0, :number(0)) == :object(connection)
  collector.collect(objects.all, [pool], 2)
  collector.collect(objects.all, [], 3)
  expect collector.cleaned_up_at(socket) == 2
}

test "neither a handle nor a dead cycle keeps a wrapper alive" {
  var objects = Objects.new(), collector = Collector {}
  holder = objects.create()
  wrapper = objects.open(0, 1)
  objects.set(holder, 0, :handle(Handle { wrapper, taken_at: 0 }))
  objects.set(wrapper, 0, :object(wrapper))
  collector.collect(objects.all, [holder], 1)
  expect collector.cleaned_up_at(wrapper) == 1
}

type Small = Size where it < 6

test "exactly the unreachable wrappers are cleaned up" (
  links: List<(Small, Small)>,
  roots: List<Small>,
) {
  var objects = Objects.new(), collector = Collector {}
  for _ in 0..6 { _ = objects.open(0, 1) }
  for field, (from, to) in links { objects.set(from, field, :object(to)) }

  var reached = Set.of(roots)
  for _ in 0..6 {
    for (from, to) in links {
      if reached.has(from) { reached.add(to) }
    }
  }

  collector.collect(objects.all, roots.map(root => ObjectId(root)), 1)
  for id in 0..6 {
    expect (collector.cleaned_up_at(id) is none) == reached.has(Small(id))
  }
}
