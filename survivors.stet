// What a power cut would leave on the disk.
part of faketree

pub type SurvivingNames = disk.SurvivingNames
pub type SurvivingBytes = disk.SurvivingBytes

// One way that a power cut can leave the disk. The tree has no open or deleted files, and is ready
// for a second run. It may be over this run's quota, since deleted files can come back.
pub data Outcome { names: SurvivingNames, bytes: SurvivingBytes, tree: Tree }

// Returns six outcomes of losing power now, whether or not a cut has struck. Names are `:saved` in
// the first three, and `:latest` in the rest. Within each three, every file's bytes are `:saved`,
// `:torn` and `:latest`.
//
// A torn file has its saved bytes, cut to the smallest size that it has had since. Of the offsets
// where its latest bytes differ from those or go beyond them, the first half are then written.
pub fn Run.survivors(self) -> List<Outcome> {
  [
    @outcome(:saved, :saved),
    @outcome(:saved, :torn),
    @outcome(:saved, :latest),
    @outcome(:latest, :saved),
    @outcome(:latest, :torn),
    @outcome(:latest, :latest),
  ]
}

fn Run.outcome(self, names: SurvivingNames, bytes: SurvivingBytes) -> Outcome {
  Outcome { names, bytes, tree: Tree { store: @disk.survivor(@tree.store, names, bytes) } }
}
