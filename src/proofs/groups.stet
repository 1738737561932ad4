// Why sorting by a name, and then cutting where it changes, gives each name just its own items.

pub proof fn runs_are_groups<T: Exact>(items: [T], name: fn(T) -> Str) {
  require items.sorted((a, b) => name(a) < name(b))
  decreases items.size
  claim every run in items.chunks_by(name) {
    identical(run, items.filter(item => name(item) == name(run[0])))
  }

  claim every item in items {
    any run in items.chunks_by(name) { name(run[0]) == name(item) }
  }

  claim every later, run in items.chunks_by(name) {
    every earlier in 0..later { name(items.chunks_by(name)[earlier][0]) < name(run[0]) }
  }

  if items.size == 0 { return }
  first = items.chunks_by(name)[0]
  rest = items[first.size..]
  prove identical(items.chunks_by(name), [first] + rest.chunks_by(name))
  prove identical(items, first + rest)
  prove every item in first { name(item) == name(items[0]) }
  prove if rest.size > 0 { name(items[0]) < name(rest[0]) }
  prove every item in rest { name(items[0]) < name(item) }
  runs_are_groups(rest, name)
  prove every run in rest.chunks_by(name) { rest.has(run[0]) and name(items[0]) < name(run[0]) }
  filter_join(first, rest, item => name(item) == name(first[0]))
  prove identical(first, items.filter(item => name(item) == name(first[0])))
  prove every run in rest.chunks_by(name) {
    identical(run, items.filter(item => name(item) == name(run[0])))
  } by {
    filter_join(first, rest, item => name(item) == name(run[0]))
    filter_none(first, item => name(item) == name(run[0]))
  }
}
