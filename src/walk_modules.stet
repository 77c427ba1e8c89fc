// Imports of the program's other files.
part of walk

// The position of the file that `import name` would read, if it was given.
pub fn find_module(sources: [Source], name: Str) -> Int? {
  sources.find_where(source => ".{source.dotted_path()}".ends_with(".{name}"))
}

pub fn Source.dotted_path(self) -> Text {
  @path.trim_suffix(".py").trim_suffix("/__init__").replace("/", ".")
}

// A module's own code runs once, when it's first imported, and never as part of a pass.
fn Walker.import_module(edit self, name: Str) -> Value? {
  file = try find_module(@sources, name)
  frame = make_globals(edit @heap, file)
  if @imported.add(file) {
    importer = replace(edit @frame, frame)
    line = replace(edit @line, Line { file, number: 1 })
    was_in_pass = replace(edit @pass.is_under_way, false)
    @so_far.events += @arm(walker => walker.block(walker.sources[file].tree.body)).events
    @frame = importer
    @line = line
    @pass.is_under_way = was_in_pass
  }

  Value { refs: [Ref { id: frame, is_old: true }] }
}

fn make_globals(edit heap: Heap, file: Int) -> Id {
  made_at = Line { file, number: 1 }
  globals = Object { form: :frame(module_scope, none), made_at, is_from_setup: true }
  heap.intern(Origin { context: none, site: file }, globals)
}

fn Walker.import_all(edit self, name: Str) {
  imported = @import_module(name) else return
  for field, value in copy @heap.objects[imported.refs[0].id].fields {
    @store(@frame_of(module_scope).id, field, value)
  }
}

// A name that the file never assigns.
fn Walker.unbound(edit self, name: Str) -> Value {
  globals = @frame_of(module_scope)
  if @has_field(globals, name) { @load(globals, name) } else { @library(name) }
}

// An attribute of a module may be a file in its package.
fn Walker.module_attribute(edit self, globals: Ref, name: Str) -> Value {
  if @has_field(globals, name) { return @load(globals, name) }
  package = @sources[@heap.objects[globals.id].made_at.file].dotted_path()
  @import_module("{package}.{name}") else unset
}
