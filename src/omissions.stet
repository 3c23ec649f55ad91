// What has been left out of an abridged draft, so that a place in it can be traced to the full one.
import ./prose { Span }

// What markers stand for, beyond their own text. `weight` is what the tokens there count for in
// choosing what stays, and may be too low.
pub data Extra { size: Int = 0, weight: Int = 0, newlines: Size = 0 }

pub type Omissions {
  pub readonly markers: List<Size> = [],  // where each one starts, in order
  totals: List<Extra> = [Extra {}],       // the sum of the first n
  counts: List<u32> = [],                 // how many markers come before each multiple of `stride`
}

const stride = 512

// Both drafts have the same markers, in the same order.
pub data Omitted { first: Omissions = Omissions {}, second: Omissions = Omissions {} }

// The comparison can't do without the text that these markers of the first draft stand for.
pub data Needed { markers: List<Size> }

pub fn Omissions.add(edit self, at: Size, extra: Extra) {
  @counts.grow_to(at / stride + 1, u32(@markers.size))
  sum = @totals[@markers.size]
  @markers.push(at)
  @totals.push(Extra {
    size: sum.size + extra.size,
    weight: sum.weight + extra.weight,
    newlines: sum.newlines + extra.newlines,
  })
}

inline fn Omissions.count_before(self, at: Size) -> Size {
  var count: Size = @counts.get(at / stride) else return @markers.size
  while count < @markers.size and @markers[count] < at { count += 1 }
  count
}

pub inline fn Omissions.before(self, at: Size) -> Extra { @totals[@count_before(at)] }

pub inline fn Omissions.full_position(self, at: Size) -> Size { at + @before(at).size }

pub fn Omissions.weight_in(self, span: Span) -> Int {
  @before(span.end).weight - @before(span.start).weight
}

pub fn Omissions.markers_in(self, span: Span) -> [Size] {
  @markers[@count_before(span.start)..@count_before(span.end)]
}
