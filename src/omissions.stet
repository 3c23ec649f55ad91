// What has been left out of an abridged draft, so that a place in it can be traced to the full one.
import ./prose { Span }

// What markers stand for, beyond their own text. `weight` is what the tokens there count for in
// choosing what stays, and may be too low.
pub data Extra { size: Int = 0, weight: Int = 0, newlines: Size = 0 }

pub type Omissions {
  pub readonly markers: List<Size> = [],  // where each one starts, in order
  totals: List<Extra> = [Extra {}],       // the sum of the first n
  counts: List<u32> = [],                 // how many markers come before each multiple of `stride`
}
  claim @totals.size == @markers.size + 1 and @totals[0].size == 0
  claim every j in 0..@markers.size {
    every i in 0..j { @markers[i] < @markers[j] }
  }
  claim every marker in @markers { marker < @counts.size * stride }
  claim every i, count in @counts {
    count <= @markers.size and (count == 0 or @markers[count - 1] < i * stride)
  }

const stride = 512

// Both drafts have the same markers, in the same order.
pub data Omitted { first: Omissions = Omissions {}, second: Omissions = Omissions {} }

// The comparison can't do without the text that these markers of the first draft stand for.
pub data Needed { markers: List<Size> }

pub fn Omissions.add(edit self, at: Size, extra: Extra) {
  require @markers.is_empty() or @markers[@markers.size - 1] < at
  claim @markers == old @markers + [at]
  claim every count in 0..@markers.size { @shift(count) == (old self).shift(count) }
  claim @shift(@markers.size) == @shift(@markers.size - 1) + extra.size

  @counts.grow_to(at / stride + 1, u32(@markers.size))
  sum = @totals[@markers.size]
  @markers.push(at)
  @totals.push(Extra {
    size: sum.size + extra.size,
    weight: sum.weight + extra.weight,
    newlines: sum.newlines + extra.newlines,
  })
}

pub inline fn Omissions.count_before(self, at: Size) -> Size {
  claim result == @passed(at)

  var count: Size = @counts.get(at / stride) else return @markers.size
  while count < @markers.size and @markers[count] < at { count += 1 }

  count
}

pub inline fn Omissions.before(self, at: Size) -> Extra { @totals[@count_before(at)] }

pub inline fn Omissions.full_position(self, at: Size) -> Size {
  claim result == @traced(at)

  at + @before(at).size
}

pub fn Omissions.weight_in(self, span: Span) -> Int {
  @before(span.end).weight - @before(span.start).weight
}

pub fn Omissions.markers_in(self, span: Span) -> [Size] {
  @markers[@count_before(span.start)..@count_before(span.end)]
}

// How many markers start before a place.
pub spec fn Omissions.passed(self, at: Int) -> Int {
  opaque

  claim 0 <= result <= @markers.size
  claim every i in 0..@markers.size { (i < result) == (@markers[i] < at) }

  @markers.find_where(marker => marker >= at) else @markers.size
}

// How much later the full draft has the text that follows the first `count` markers.
pub spec fn Omissions.shift(self, count: Int) -> Int {
  claim count != 0 or result == 0

  @totals.get(count)?.size else 0
}

// Where the full draft has a place of the abridged one.
pub spec fn Omissions.traced(self, at: Int) -> Int { at + @shift(@passed(at)) }
