// What a power cut would leave on the disk.
part of faketree

pub type SurvivingNames = disk.SurvivingNames
pub type SurvivingBytes = disk.SurvivingBytes

// One way that a power cut can leave the disk. The tree has no open or deleted files, and is ready
// for a second run. It may be over this run's quota, since deleted files can come back.
pub data Outcome { names: SurvivingNames, bytes: SurvivingBytes, tree: Tree }

// Returns six outcomes of losing power now, whether or not a cut has struck. Names are `:saved` in
// the first three, and `:latest` in the rest. Within each three, every file's bytes are `:saved`,
// `:torn` and `:latest`.
//
// A torn file has its saved bytes, cut to the smallest size that it has had since. Of the offsets
// where its latest bytes differ from those or go beyond them, the first half are then written.
pub fn Run.survivors(self) -> List<Outcome> {
  claim result.size == 6
  claim every index, outcome in result {
    outcome.names == SurvivingNames.all[index / 3]
      and outcome.bytes == SurvivingBytes.all[index % 3]
  }

  claim every outcome in result { @may_leave(outcome) }

  // What's saved, and hasn't been touched since, is whole and in its place in every outcome.
  claim every outcome in result {
    every address: Address {
      if @is_settled(address.names) {
        not differ_at(@tree.store, outcome.tree.store, address.names)
      }
    }
  }

  // Outside the permitted folders, no outcome differs from the start, unless an escape says so.
  claim every outcome in result { @judge.explains(@tree_at_start, outcome.tree) }

  [
    @outcome(:saved, :saved),
    @outcome(:saved, :torn),
    @outcome(:saved, :latest),
    @outcome(:latest, :saved),
    @outcome(:latest, :torn),
    @outcome(:latest, :latest),
  ]
}

fn Run.outcome(self, names: SurvivingNames, bytes: SurvivingBytes) -> Outcome {
  claim result.names == names and result.bytes == bytes and @may_leave(result)
  claim every address: Address {
    if @is_settled(address.names) { not differ_at(@tree.store, result.tree.store, address.names) }
  }

  claim @judge.explains(@tree_at_start, result.tree)

  Outcome { names, bytes, tree: Tree { store: @disk.survivor(@tree.store, names, bytes) } }
}

// Whether an outcome has the names and the bytes that it says, and nothing open.
spec fn Run.may_leave(self, outcome: Outcome) -> Bool {
  left = outcome.tree.store
  @disk.has_names(@tree.store, outcome.names, left)
    and every file, _ in left.nodes { @disk.has_bytes(@tree.store, outcome.bytes, left, file) }
}

spec fn Run.is_settled(self, names: [Text]) -> Bool { @disk.is_settled(@tree.store, names) }
