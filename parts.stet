// Tests many numbers at once.

import parallel

const part_size = 4096

// Whether every number below `count` passes the test. A large count is shared among the cores.
pub inline fn holds_below(count: Size, test: pure fn(Int) -> Bool) -> Bool {
  claim result == every at in 0..count { test(at) }

  if count <= part_size { return holds_between(0, count, test) }

  parts = parallel.filled_by(count.ceil_div(part_size), part => {
    holds_between(part * part_size, min((part + 1) * part_size, count), test)
  })

  prove every at in 0..count {
    if parts[at / part_size] { test(at) }
  }

  not parts.has(false)
}

// It never stops early, so a simple test can be done in vectors.
inline fn holds_between(start: Int, end: Int, test: pure fn(Int) -> Bool) -> Bool {
  claim result == every at in start..end { test(at) }

  var holds = true
  for at in start..end { holds = holds & test(at) }
  holds
}
