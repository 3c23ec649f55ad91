// Identifies a draft by its size and its xxHash64. That catches accidents, and is no defense
// against someone who forges an edit list.
import codec
import xxh

pub data Fingerprints { first: Text, second: Text }

// A hash has to take a draft's pieces in order, which takes longer than all the cores take to read
// them. So each draft has a Hasher of its own, and a core whose piece is early just leaves it
// there.
pub port Hashes {
  offer(draft: Int, number: Size, take piece: List<u8>) -> Turn?
  pass_on(draft: Int, take turn: Turn) -> Turn?
  spare(draft: Int) -> List<u8>
  finish(draft: Int) -> Text
}

// The core that has this hashes the piece, without holding a lock.
pub data Turn { hash: xxh.Xxh64, piece: List<u8> }

pub locked type Hasher {
  hash: xxh.Xxh64 = xxh.Xxh64.new(),
  size: Size = 0,
  next: Size = 0,
  early: Map<Size, List<u8>> = Map(),  // the pieces that came before their turn
  keeps_spares: Bool,
  spares: List<List<u8>> = [],
}

pub Hasher is Hashes {
  fn offer(edit self, _draft: Int, number: Size, take piece: List<u8>) -> Turn? {
    if number == @next { return Turn { hash: @hash, piece } }
    @early[number] = piece
    none
  }

  fn pass_on(edit self, _draft: Int, take turn: Turn) -> Turn? {
    @hash = turn.hash
    @size = Size.of(@size + turn.piece.size) else count_overflows()
    @next = Size.of(@next + 1) else count_overflows()
    if @keeps_spares { @spares.push(take turn.piece) }
    Turn { hash: @hash, piece: try @early.swap_remove(@next) }
  }

  fn spare(edit self, _draft: Int) -> List<u8> { @spares.pop() else [] }

  fn finish(self, _draft: Int) -> Text { "{@size} {codec.hex(@hash.digest().be_bytes())}" }
}

pub fn count_overflows() -> never { panic("a draft has over 2^56 bytes or pieces") }

// Provide these as `Hashes`, around the work that calls the functions below.
pub fn new_hashers(keeps_spares: Bool) -> List<Hasher> {
  List.filled_by(2, _ => Hasher { keeps_spares })
}

// Returns a piece of each draft that has been hashed, to be written over. That saves clearing it.
pub fn spare_pieces() -> (List<u8>, List<u8>) { (Hashes.spare(0), Hashes.spare(1)) }

// The pieces are numbered from 0, and may come from any core, in any order.
pub fn add_pieces(number: Size, take first: List<u8>, take second: List<u8>) {
  add_piece(0, number, first)
  add_piece(1, number, second)
}

fn add_piece(draft: Int, number: Size, take piece: List<u8>) {
  var next = Hashes.offer(draft, number, piece)
  loop {
    var turn = next.take() else return
    turn.hash.add(turn.piece)
    next = Hashes.pass_on(draft, turn)
  }
}

pub fn finish() -> Fingerprints {
  Fingerprints { first: Hashes.finish(0), second: Hashes.finish(1) }
}
