// The changes that can be made to a store's entries.
part of store

// A new entry. It goes at `place`, or if there are names `below`, at the end of a chain of new
// folders that starts there.
pub data Addition { place: Place, below: List<Text> = [], content: Content }

// A change to a file, which is first cut or padded with zeros to `size`, and then has `bytes`
// written at the offset `at`.
pub data Splice {
  file: NodeId,
  size: Size,
  at: Size = 0,
  bytes: List<u8> = [],
  // Whether the file is emptied before that. All its bytes are then new, so only a power cut can
  // tell.
  empties_first: Bool = false,
} where at + bytes.size <= size and (not empties_first or bytes.size == size)

// Whether `after` is `before` at another size, with some bytes at an offset and zeros in any gap.
pub spec fn is_spliced(before: [u8], after: [u8], size: Int, at: Int, bytes: [u8]) -> Bool {
  after.size == size and every index, byte in after {
    byte == if at <= index < at + bytes.size { bytes[index - at] } else { before.get(index) else 0 }
  }
}

pub type Effect =
  | add(Addition)
  | splice(Splice)
  // A file is deleted, and a new one with these bytes takes its name.
  | replace(NodeId, List<u8>)
  // A folder is listed after everything in it.
  | remove(List<NodeId>)
  // This replaces whatever has the new name.
  | move(NodeId, Place)
  // The entry is already as it should be.
  | leave(NodeId)
