// Terms for the claim that a copy makes one new file, and changes nothing else. That claim is
// `gains_only_file`, which joins where the file is (`adds_at`), what it holds (`adds_only_file`, in
// transitions.stet) and that each other real path is left alone. None of this is compiled.
part of store

// Where an effect puts its new entry, if it makes just one.
pub spec fn Store.place_of_new(self, effect: Effect) -> Place? {
  match effect {
    :add(addition) if addition.below.is_empty() => addition.place
    :replace(file, _) => @place(file)
    else => none
  }
}

// The bytes of the file that an effect makes, if that's all that it makes.
pub spec fn Effect.new_bytes(self) -> [u8]? {
  match self {
    :add(Addition { below, content: :file(bytes), .. }) if below.is_empty() => bytes
    :replace(_, bytes) => bytes
    else => none
  }
}

// Whether the first new entry is at a place, and is writable.
spec fn adds_at(place: Place, before: Store, after: Store) -> Bool {
  new = NodeId(before.next_id)
  after.at(place) == new and after.nodes.get(new)?.is_read_only == false
}

// Whether a place has a new, writable file with just these bytes, and each other real path has what
// it had.
pub spec fn gains_only_file(place: Place, bytes: [u8], before: Store, after: Store) -> Bool {
  adds_at(place, before, after)
    and adds_only_file(bytes, before, after)
    and every address: Address {
      before.leads_to(address.names, place) or is_left_alone(before, after, address.names)
    }
}
