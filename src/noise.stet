// Irregularity that's the same each time it's looked at.

// Returns a number below `limit` that looks random, but depends only on the arguments.
pub fn noise(a: Int, b: Int, c: Int, limit: Int) -> Int {
  require limit > 0
  claim 0 <= result < limit

  var bits = (u64.wrap(a) *% 0x9e3779b97f4a7c15) +% (u64.wrap(b) *% 0xc2b2ae3d27d4eb4f)
  bits = (bits ^ (bits >> 29) ^ u64.wrap(c)) *% 0xbf58476d1ce4e5b9
  bits = (bits ^ (bits >> 32)) *% 0x94d049bb133111eb
  Int(bits >> 33) % limit
}

test "neighboring places get numbers that are spread evenly" {
  var counts = [0; 4]
  for a in 0..40 {
    for b in 0..100 { counts[noise(a, b, 7, 4)] += 1 }
  }

  expect counts.all(count => 900 < count < 1100)
}
