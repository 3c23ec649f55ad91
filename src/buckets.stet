// Items that are grouped by their hashes, so that each core can take some groups for itself, and
// search them with a table that fits in its cache.

pub type Buckets<T> { pub readonly items: List<T>, ends: List<Size> }

// Keeps the items of each bucket in their order.
pub inline fn Buckets.of<T: Plain + Copy>(
  items: [T],
  count: Size,
  bucket_of: fn(T) -> Size,
) -> Buckets<T> {
  var ends = List<Size>.filled(count, 0)
  for item in items { ends[bucket_of(item)] += 1 }

  // Each bucket starts out empty, so it ends where it starts.
  var total: Size = 0
  for edit end in ends { (end, total) = (total, total + end) }

  var grouped = copy items
  for item in items {
    edit end = ends[bucket_of(item)]
    grouped[end] = item
    end += 1
  }

  Buckets { items: grouped, ends }
}

pub fn Buckets.at<T>(self, bucket: Size) -> [T] {
  @items[(@ends.get(bucket - 1) else 0)..@ends[bucket]]
}
