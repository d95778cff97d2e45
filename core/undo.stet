// Gets a file's saved bytes back from its latest ones.
//
// A block of saved bytes is only copied when a write is about to spoil it. So a sync has nothing to
// copy, and a small write to a large file stays cheap however often that's synced.
import ./store { Splice }

pub const block_size = 1024

// What has happened to a file since its bytes were saved.
pub type Undo {
  saved_size: Size,
  // The smallest size that it has had since.
  smallest_size: Size,
  // The saved bytes of each block that has been written or cut, by the block's number.
  blocks: Map<Int, List<u8>> = Map(),
  // The saved bytes themselves.
  pub readonly original: ProofOnly<List<u8>>,
}
  claim @smallest_size <= @saved_size and @saved_size == @original.size
  claim every number, block in @blocks {
    0 <= number * block_size < @saved_size
      and block == @original[number * block_size..min((number + 1) * block_size, @saved_size)]
  }

// Whether each saved byte has either been copied, or is still among a file's latest bytes.
pub spec fn Undo.fits(self, latest: [u8]) -> Bool {
  every at, byte in @original {
    @blocks.has(at / block_size) or (at < @smallest_size and latest.get(at) == byte)
  }
}

// Whether each saved byte that a splice could spoil has been copied.
pub spec fn Undo.is_ready_for(self, splice: Splice) -> Bool {
  @smallest_size <= splice.size and every at in 0..@smallest_size {
    if splice.at <= at < splice.at + splice.bytes.size { @blocks.has(at / block_size) }
  }
}

pub fn Undo.new(saved: [u8]) -> Undo {
  claim result.original == saved and result.fits(saved)

  Undo { saved_size: saved.size, smallest_size: saved.size, original: proof_only(saved) }
}

// Takes note of a splice that's about to be made to the file's latest bytes.
pub fn Undo.observe(edit self, latest: [u8], splice: Splice) {
  require latest.size >= @smallest_size
  proved require @fits(latest)
  claim @original == old @original and @fits(latest) and @is_ready_for(splice)

  cut_to = min(if splice.empties_first { 0 } else { splice.size }, @smallest_size)
  @keep(latest, cut_to, @smallest_size)
  @keep(latest, splice.at, min(splice.at + splice.bytes.size, cut_to))
  @smallest_size = cut_to
}

// Copies each block that has an offset in `from..to`, unless it's been copied already.
fn Undo.keep(edit self, latest: [u8], from: Size, to: Size) {
  proved require @fits(latest) and to <= @saved_size
  claim identical(self, Undo { ..old self, blocks: @blocks }) and @fits(latest)
  claim every number, _ in old @blocks { @blocks.has(number) }
  claim every at in from..to { @blocks.has(at / block_size) }

  if from >= to { return }
  for number in from / block_size..to.ceil_div(block_size) {
    if not @blocks.has(number) { @blocks[number] = copy @block_of(latest, number) }
  }
}

// Returns the saved bytes of a block that hasn't been written or cut.
fn Undo.block_of(self, latest: [u8], number: Size) -> [u8] {
  proved require @fits(latest) and not @blocks.has(number) and number * block_size < @saved_size
  claim result == @original[number * block_size..min((number + 1) * block_size, @saved_size)]

  latest[number * block_size..min((number + 1) * block_size, @saved_size)]
}

pub fn Undo.saved(self, latest: [u8]) -> List<u8> {
  require latest.size >= @smallest_size
  proved require @fits(latest)
  claim result == @original

  var bytes = List<u8>()
  while bytes.size < @saved_size {
    invariant bytes.size % block_size == 0 or bytes.size == @saved_size

    number = bytes.size / block_size
    bytes.extend(@blocks.get(number) else @block_of(latest, number))
  }

  bytes
}

// Returns the file as a power cut leaves it halfway through its writes. Its cuts have all happened.
pub fn Undo.torn(self, latest: [u8]) -> List<u8> {
  proved require @fits(latest)

  var kept = @saved(latest)
  kept.truncate(@smallest_size)
  half_written(kept, latest)
}

// Of the offsets where `latest` differs from `kept` or goes beyond it, writes the first half.
fn half_written(kept: [u8], latest: [u8]) -> List<u8> {
  var differences = 0
  for at, byte in latest {
    if kept.get(at) != byte { differences += 1 }
  }

  var written = 0, end = 0
  while written < differences / 2 {
    if kept.get(end) != latest[end] { written += 1 }
    end += 1
  }

  latest[..end] + kept[min(end, kept.size)..]
}

test half_written {
  "", ""                 => ""
  "", "a"                => ""
  "", "version 2"        => "vers"
  "same", "same"         => "same"
  "aaaaaaaa", "aaXXXXaa" => "aaXXaaaa"
  "abcd", "XbcYZZZ"      => "XbcY"
  "a", "aZZZZ"           => "aZZ"
}
