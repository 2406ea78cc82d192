// Writes a list of numbers in few JSON digits. The first item is a unit that divides them all, and
// each of the others is the step from the number before, in that unit. So times a minute apart
// take two bytes each: [60000, 120000, 180000] is packed as [60000, 1, 1, 1].

// Whether a reader who adds up the steps, and multiplies each total by the unit, gets `numbers`.
pub spec fn unpacks_to(packed: [Int], numbers: [Int]) -> Bool {
  opaque
  packed.size == numbers.size + 1
    and every i in 0..numbers.size { packed[0] * packed[1..i + 2].sum() == numbers[i] }
}

// Whether no step between two of these numbers could overflow.
pub spec fn can_pack(numbers: [Int]) -> Bool {
  every number in numbers { -(1 << 60) <= number <= 1 << 60 }
}

pub fn pack(numbers: [Int]) -> List<Int> {
  proved require can_pack(numbers)
  claim unpacks_to(result, numbers)

  unit = common_unit(numbers)
  var packed: List<Int> = [unit], total = 0
  for done, number in numbers {
    invariant packed.size == done + 1 and packed[0] == unit and packed[1..].sum() == total
    invariant every i in 0..done { unit * packed[1..i + 2].sum() == numbers[i] }

    packed.push(number / unit - total)
    total = number / unit
  }

  packed
}

fn common_unit(numbers: [Int]) -> Int {
  claim result > 0 and every number in numbers { number % result == 0 }

  var unit = 0
  for done, number in numbers {
    invariant every earlier in numbers[..done] {
      if unit == 0 { earlier == 0 } else { earlier % unit == 0 }
    }

    unit = unit.gcd(number)
  }

  max(unit, 1)
}
