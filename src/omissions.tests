test "a place is traced past just the markers before it" (gaps: List<u16>, at: u16) {
  var omissions = Omissions {}, markers = List<Size>()
  for gap in gaps {
    markers.push((markers.last() else 0) + 1 + gap % 1500)
    omissions.add(markers[markers.size - 1], Extra { size: 100, weight: 70, newlines: 3 })
  }

  for place in markers.flat_map(marker => [marker, marker + 1]) + [Size(at)] {
    earlier = markers.filter(marker => marker < place)
    expect omissions.markers_in(Span { start: 0, end: place }) == earlier
    expect omissions.full_position(place) == place + 100 * earlier.size
    expect omissions.before(place).newlines == 3 * earlier.size
    expect omissions.weight_in(Span { start: 0, end: place }) == 70 * earlier.size
  }
}
