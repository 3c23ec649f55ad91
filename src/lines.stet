// Tells which line of the full draft a place in an abridged one is on.
import ./omissions { Omissions }
import ./prose

const stride = 512

// `counts` has the newlines before each multiple of `stride`.
pub type Lines { text: [u8], omissions: read Omissions, counts: List<Size> }

pub fn Lines.of(text: [u8], omissions: Omissions) -> Lines {
  var counts = List<Size>.filled(text.size / stride + 1, 0)
  counts.parallel_chunks(
    256,
    (start, edit part) => for i in 0..part.size {
      part[i] = prose.count_newlines(text.chunk_up_to(start + i, stride))
    },
  )

  var total: Size = 0
  for edit count in counts { (count, total) = (total, total + count) }
  Lines { text, omissions, counts }
}

pub fn Lines.number_at(self, at: Size) -> Int {
  kept = @counts[at / stride] + prose.count_newlines(@text[at - at % stride..at])
  1 + kept + @omissions.before(at).newlines
}
