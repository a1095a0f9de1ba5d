import ./links { NodeId }

// Numbers a set of names in sorted order, so that no result depends on the order of the input.
pub type Names { sorted: Set<Text> }
  claim @sorted.keys().is_sorted()

pub fn Names.new(take names: Set<Text>) -> Names {
  claim every name: Text { result.all().has(name) == (old names).has(name) }

  var list = names.into_list()
  list.sort()
  Names { sorted: Set.of(list) }
}

pub fn Names.count(self) -> Size { @sorted.size }

pub fn Names.id(self, name: Str) -> NodeId {
  claim result < @count() and @name(result) == name
  claim @find(name) == result

  u32(@sorted.position(name) else panic("only the names that were numbered are looked up"))
}

pub fn Names.name(self, id: NodeId) -> Str { @sorted.key_at(id) }

pub spec fn Names.find(self, name: Str) -> NodeId? { u32.of(try @sorted.position(name)) }

pub spec fn Names.is_one_of(self, id: Int, names: [Text]) -> Bool {
  0 <= id < @sorted.size and names.has(@sorted.key_at(id))
}

pub spec fn Names.ids_of(self, names: [Text]) -> [Int] {
  claim every id in 0..@sorted.size { result.has(id) == @is_one_of(id, names) }

  all = range_list(0, @sorted.size)
  prove every id in 0..@sorted.size { all[id] == id and all.has(id) }
  all.filter(id => @is_one_of(id, names))
}

pub spec fn Names.names_of(self, ids: [Int]) -> [Text] {
  claim every id in 0..@sorted.size { @is_one_of(id, result) == ids.has(id) }

  @sorted.keys().filter(name => @sorted.position(name) is some(id) and ids.has(id))
}

pub spec fn Names.all(self) -> [Text] { @sorted.keys() }
