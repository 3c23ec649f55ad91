// Items that are grouped by their hashes, so that each core can take some groups for itself, and
// search them with a table that fits in its cache.

pub type Buckets<T> { pub readonly items: List<T>, ends: List<u32> }

// Keeps the items of each bucket in their order.
pub inline fn Buckets.of<T: Plain + Copy>(
  item_count: Size,
  item: fn(Size) -> T,
  bucket_count: Size,
  bucket_of: fn(T) -> Size,
) -> Buckets<T> {
  var ends = List.filled(bucket_count, u32(0))
  var items = List.filled_by(item_count, i => {
    ends[bucket_of(item(i))] += 1
    item(i)
  })

  // Each bucket starts out empty, so it ends where it starts.
  var total: u32 = 0
  for edit end in ends { (end, total) = (total, total + end) }

  for i in 0..item_count {
    edit end = ends[bucket_of(item(i))]
    items[end] = item(i)
    end += 1
  }

  Buckets { items, ends }
}

pub fn Buckets.at<T>(self, bucket: Size) -> [T] {
  @items[(@ends.get(bucket - 1) else 0)..@ends[bucket]]
}

// Returns a bucket of one of these, and fetches ahead for a later one. Each is short, and was
// written by another core.
pub inline fn read_ahead<T>(all: [Buckets<T>], i: Size, bucket: Size) -> [T] {
  if all.get(i + 6) is some(later) { later.ends.prefetch(bucket) }
  if all.get(i + 3) is some(later) {
    items = later.at(bucket)
    for at in 0..items.size by 8 { items.prefetch(at) }
  }

  all[i].at(bucket)
}
