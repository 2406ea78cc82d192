// A plain count of shares, for tests to hold against the server's own.

// The bytes of each series' lists that were sent, and those that its priority made due to it.
pub data Tally { sent: List<Int>, due: List<F64> }

pub fn Tally.new(series_count: Size) -> Tally {
  Tally { sent: List.filled(series_count, 0), due: List.filled(series_count, 0.0) }
}

// Counts one reply. Give a priority of 0 to a series that had no share in it.
pub fn Tally.add(edit self, sent: [Int], priorities: [Int]) {
  for i, priority in priorities {
    if priority == 0 { continue }
    @sent[i] += sent[i]
    @due[i] += F64(sent.sum() * priority) / F64(priorities.sum())
  }
}

// How many bytes each series is ahead of its share.
pub fn Tally.leads(self) -> List<F64> { List.filled_by(@sent.size, i => F64(@sent[i]) - @due[i]) }

pub fn Tally.percentages(self) -> List<F64> {
  @sent.map(bytes => F64(100 * bytes) / F64(@sent.sum()))
}
