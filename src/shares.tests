pub type SmallSize = Int where 0 <= it <= 1_000_000
pub data Had { priority: Priority, size: SmallSize, has_enough: Bool }

pub fn Had.served(self) -> Served {
  Served { priority: @priority, size: @size, has_enough: @has_enough }
}

test "debts cancel out, stay as they were if a series is left out, and don't grow if it has enough" (
  past: List<[Had?; 4]>,
) {
  var owed = List.filled(4, 0)
  for reply in past {
    before = copy owed
    settle(edit owed, reply.map(listed => listed.map(had => had.served())))
    expect owed.sum() == 0
    for i, had in reply {
      if had is none { expect owed[i] == before[i] }
      if had?.has_enough == true { expect owed[i] <= before[i] }
    }
  }
}
