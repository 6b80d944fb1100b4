// Counts that may be too large for an Int.

// A count, or `too_large` for any that an Int can't hold. Capping each sum and product as it's
// worked out gives the same answer as capping only the last, so any other count is exact.
internal type Tally = i128 where 0 <= it <= too_large

const too_large: i128 = i128(Int.max_value()) + 1

internal fn capped(count: i128) -> Tally {
  require count >= 0

  min(count, too_large)
}
