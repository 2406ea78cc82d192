import ./reading { Value }
import ./samples { unpack }

expect pack([60_000, 120_000, 180_000]) == [60_000, 1, 1, 1]
expect pack([-41_250_000, -41_220_000, -41_300_000]) == [10_000, -4125, 3, -8]
expect pack([0, 0]) == [1, 0, 0]
expect pack([]) == [1]

test "packed numbers unpack as they were" (values: List<Value>) {
  numbers: List<Int> = values.map(value => value)
  expect unpack(pack(numbers)) == numbers
}
