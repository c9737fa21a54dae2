// All that was found in a whole log.

import ./groups { Group }

pub data LineCounts {
  all: Int = 0,
  untagged: Int = 0,  // named no source
  stray: Int = 0,     // had the form of a trace's line, but belonged to no open trace
  outside: Int = 0,   // likewise, but were outside the window
}

pub data Findings<X> { groups: List<Group>, lines: LineCounts, extras: X }
