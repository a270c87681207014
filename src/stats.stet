// Of two middle values this takes the higher, so that half a train never stands out from the rest.
pub fn median(take values: List<Int>) -> Int {
  require values.size > 0
  claim 2 * (old values).count(value => value <= result) > old values.size
  claim 2 * (old values).count(value => value >= result) >= old values.size

  values.sort()
  values[values.size / 2]
}
