// Why a crowded slot need only look at the nearest amount on each side.

part of slot

// An amount that lies between two close ones is close to the first.
proof fn nearer_is_close(from: Int, nearer: Int, further: Int, max_change: Percent) {
  require is_close(from, further, max_change)
  require from <= nearer <= further or further <= nearer <= from

  claim is_close(from, nearer, max_change)
}
