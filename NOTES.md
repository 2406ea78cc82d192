# Notes

## Open questions about the spec
- **Does the budget cover HTTP's headers?** They cross the link too, so it does here. Bytes below
  HTTP, such as TLS and TCP, aren't counted.
- **What is an outage?** Here it's a silence between two readings that's longer than the series'
  `max_gap_ms`, which the manager sets.
- **What if a series has more outages than the budget can list?** The spec would allow a refusal,
  but that would hide a flaky instrument's whole history. Instead the stretch is marked `patchy`:
  it isn't continuous, and its readings are still within the stated error of the straight line.
- **How is distance measured?** Along the value axis, at the reading's own time.
- **Can a wrong reading be corrected?** Not today. A reader may already hold it as a real reading.

## Rules that must always hold
1. A reply never exceeds my byte budget.
2. Every point that I'm sent is a real reading.
3. No stored reading lies farther from my curve than the stated error.
4. An outage is never drawn as continuous data.
5. A follow-up never resends a point that I already have.
6. Space is shared by the priorities that the station manager set, and nobody else can set them.
7. A reading that was acknowledged is never lost or changed.
