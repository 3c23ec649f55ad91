// Identifies a draft by its size and its xxHash64. That catches accidents, and is no defense
// against someone who forges an edit list.
import codec
import xxh

pub data Fingerprints { first: Text, second: Text }

pub fn of(draft: [u8]) -> Text { text_of(draft.size, xxh.xxh64(draft)) }

fn text_of(size: Size, hash: u64) -> Text { "{size} {codec.hex(hash.be_bytes())}" }

// A hash has to take a draft's pieces in order, which takes longer than all the cores take to read
// them. So each draft has a lock of its own, and the two are hashed side by side.
pub port Hashes {
  add(draft: Int, number: Size, take piece: List<u8>)
  finish(draft: Int) -> Text
}

pub locked type Hasher {
  hash: xxh.Xxh64 = xxh.Xxh64.new(),
  size: Size = 0,
  next: Size = 0,
  early: Map<Size, List<u8>> = Map(),  // the pieces that came before their turn
}

pub Hasher is Hashes {
  fn add(edit self, _draft: Int, number: Size, take piece: List<u8>) {
    @early[number] = piece
    while @early.swap_remove(@next) is some(ready) {
      @hash.add(ready)
      @size += ready.size
      @next += 1
    }
  }

  fn finish(self, _draft: Int) -> Text { text_of(@size, @hash.digest()) }
}

// Provide these as `Hashes`, around the work that calls `add_pieces`.
pub fn new_hashers() -> List<Hasher> { List.filled_by(2, _ => Hasher {}) }

// The pieces are numbered from 0, and may come from any core, in any order.
pub fn add_pieces(number: Size, take first: List<u8>, take second: List<u8>) {
  Hashes.add(0, number, first)
  Hashes.add(1, number, second)
}

pub fn finish() -> Fingerprints {
  Fingerprints { first: Hashes.finish(0), second: Hashes.finish(1) }
}
