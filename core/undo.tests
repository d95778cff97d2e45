import random
import ./store { root }

// Most offsets are at a block's edge, or next to one.
fn random_offset(edit rng: random.Rng) -> Size {
  if rng.below(4) == 0 { return rng.below(4 * block_size) }
  max(rng.below(5) * block_size + rng.below(3) - 1, 0)
}

fn random_bytes(edit rng: random.Rng, size: Size) -> List<u8> {
  List.filled_by(size, _ => u8(rng.below(3)))
}

fn random_splice(edit rng: random.Rng, size_now: Size) -> Splice {
  at = random_offset(edit rng)
  bytes =
    random_bytes(edit rng, if rng.below(2) == 0 { rng.below(3) } else { random_offset(edit rng) })
  match rng.below(8) {
    0 => Splice { file: root, size: bytes.size, bytes, empties_first: true }
    1 | 2 => Splice { file: root, size: at }
    else => Splice { file: root, size: max(size_now, at + bytes.size), at, bytes }
  }
}

test "a file of several blocks gives back its saved bytes after any writes and cuts" (seed: Int) {
  var rng = random.new(seed)
  saved = random_bytes(edit rng, random_offset(edit rng))
  var undo = Undo.new(saved), latest = copy saved, kept = copy saved
  for _ in 0..8 {
    splice = random_splice(edit rng, latest.size)
    undo.observe(latest, splice)
    kept.truncate(if splice.empties_first { 0 } else { splice.size })
    latest = List.filled_by(splice.size, at => {
      splice.bytes.get(at - splice.at) else (latest.get(at) else 0)
    })

    expect undo.saved(latest) == saved
    expect undo.torn(latest) == half_written(kept, latest)
  }
}

test "only the blocks that a write spoils are copied" {
  saved = List.filled(10 * block_size + 1, u8(1))
  var undo = Undo.new(saved)
  undo.observe(saved, Splice { file: root, size: saved.size + 1, at: saved.size, bytes: [2] })
  expect undo.blocks.is_empty()
  undo.observe(saved + [2], Splice { file: root, size: saved.size + 1, at: block_size, bytes: [2] })
  expect undo.blocks.keys() == [1]
}
