fn Heap.make(edit self, site: Site, form: Form = :collection(:list)) -> Id {
  @intern(
    Origin { context: none, site },
    Object { form, made_at: Line { file: 0, number: 1 }, is_from_setup: true },
  )
}

fn Heap.link(edit self, owner: Id, field: Str, id: Id) {
  @store(Place { owner, field }, Value { refs: [Ref { id, is_old: false }] })
}

test "doing the same to a heap again changes nothing" {
  var heap = Heap.new(), revisions = List<Int>()
  for _ in 0..2 {
    frame = heap.make(0, :frame(0, none))
    list = heap.make(1)
    heap.link(frame, "trail", list)
    revisions.push(heap.revision)
  }

  expect heap.objects.size == 2 and revisions[0] == revisions[1]
}

test "an object is named by the way that lasts, even if it holds itself" {
  var heap = Heap.new()
  frame = heap.make(0, :frame(0, none))
  outer = heap.make(1)
  inner = heap.make(2)
  heap.link(inner, items, inner)
  expect heap.route_to(inner) is none

  heap.link(frame, "scratch", outer)
  heap.link(frame, "rows", outer)
  heap.link(outer, items, inner)
  heap.mark_lasting(Place { owner: frame, field: "rows" })
  expect heap.route_to(inner)?.name == "rows[…]"
}
