import json
import ./curve { History }
import ./goal { Goal }
import ./picks { Picks }
import ./range { Range }
import ./samples {
  Drawing, Step, history_from, history_of, ledger_of, reply_of, squares, wandering,
}
import ./state { Priority }
import ./tally { Tally }
import ./update { Held }
import ./holding { Holding }

fn source(history: History, priority: Int = 1) -> Source { Source { name: "s", priority, history } }

fn sizes(sources: [Source], max_size: Int) -> List<Int> {
  reply_of(sources, max_size).parts.map(part => part.text.size)
}

test "space is shared by priority" {
  history = wandering(5_000, seed: 1)
  [low, high, middle] = sizes([source(history, 1), source(history, 6), source(history, 3)], 10_000)
    else panic("there are three parts")

  expect 900 <= low <= 1_100 and 2_800 <= middle <= 3_100 and 5_700 <= high <= 6_200
}

test "what a simple series doesn't need goes to the others, by their priorities" {
  (busy, calm) = (wandering(5_000, seed: 2), history_of([(0, 0), (1, 9), (2, 0)]))
  reply = reply_of([source(busy, 1), source(busy, 3), source(calm, 1_000)], 8_000)
  expect reply.parts[2].sent.done
  expect 1_850 <= reply.parts[0].text.size <= 2_100 and reply.parts[1].text.size >= 5_700
}

test "a refusal names the smallest size that works" {
  sources = [source(wandering(500, seed: 3)), source(history_of([]))]
  needed = reply_of(sources, 0).body.size catch e { e.needed }
  expect reply_of(sources, needed).body.size == needed
  expect reply_of(sources, needed - 1) fails TooSmall { needed }
}

test "a series with more outages than fit still gets a curve, with no line across any" {
  history = wandering(3_000, seed: 4, run: 7)
  var drawing = Drawing {}
  drawing.apply(json.parse(reply_of([source(history)], 400).body).at("series").item(0))
  drawing.expect_faithful_to(history)
  expect drawing.points.any((_, point) => point.link is :outage)
  expect drawing.points.any((_, point) => point.link is :patchy)
}

test "more bytes give a closer curve" {
  sources = [source(wandering(5_000, seed: 5))]
  errors = [300, 1_000, 3_000, 10_000, 100_000].map(size => {
    reply_of(sources, size).parts[0].sent.error
  })

  expect errors.reversed().is_sorted() and errors[1] * 2 < errors[0] and errors[4] == 0
}

type MaxSize = Int where 450 <= it <= 800

test "follow-ups fit, stay faithful, repeat nothing and end exact" (
  a: List<Step>,
  b: List<Step>,
  priority: u8,
  max_size: MaxSize,
) {
  histories = [history_from(a), history_from(b), wandering(120, seed: max_size, run: 25)]
  var drawings = List.filled(3, Drawing {})
  for _ in 0..a.size + b.size + 120 {
    sources = List.filled_by(3, i => Source {
      ..source(histories[i], if i == 0 { Int(priority) + 1 } else { 20 }),
      holding: drawings[i].holding(),
    })

    body = reply_of(sources, max_size).body
    expect body.size <= max_size
    for i, history in histories {
      drawings[i].apply(json.parse(body).at("series").item(i))
      drawings[i].expect_faithful_to(history)
    }

    if drawings.all(drawing => drawing.is_done) { break }
  }

  expect drawings.all(drawing => drawing.is_done and drawing.error == 0)
}

// A series whose reader holds just its two ends.
fn begun(history: History, priority: Int = 1) -> Source {
  var held: Held = Map()
  Part.new(source(history), [0, history.readings.size - 1]).update.apply_to(edit held)
  Source { ..source(history, priority), holding: Holding { points: held } }
}

// A series whose every point takes about 15 bytes more than one of `wandering`'s.
fn bulky(size: Size) -> History {
  history_of(
    List.filled_by(size, i => (i * 5, 100_000_000_000_000 + i * i % 4_001 * 99_999_999_977))
  )
}

fn needed_for(sources: [Source]) -> Int {
  reply_of(sources, 0).body.size catch e { e.needed }
}

test "the least size holds the costliest series' next point, but not every series' together" {
  sources = [begun(wandering(500, seed: 1)), begun(bulky(500), 1_000)]
  reply = least_reply(sources)
  expect reply.parts.map(part => part.update.times.size) == [0, 1]
  expect reply.body.size == needed_for(sources)
}

// The least size that holds the ends that have to come, and a point of one of the other series.
fn size_for_ends_and_a_point(sources: [Source]) -> Int {
  var max_size = needed_for(sources)
  while reply_of(sources, max_size).served.all(served => served.picks == 0) { max_size += 1 }
  max_size
}

test "if ends have to come and the higher priority's point doesn't fit, the lower gets the space" {
  sources = [begun(wandering(500, seed: 1)), begun(bulky(500), 1_000), source(calm())]
  parts = reply_of(sources, size_for_ends_and_a_point(sources)).parts
  expect parts.map(part => part.update.times.size) == [1, 0, 2]
}

// Takes the reader through one more reply.
fn refine(edit sources: List<Source>, edit past: List<List<Served?>>, max_size: Int) {
  reply = Reply.new(sources, "c", max_size, ledger_of(sources.size, past))
  for i, part in reply.parts { sources[i].holding.add(part.update, reply.served[i]) }
  past.push(reply.served.map(had => some(had)))
}

fn sizes_in(reply: [Served?]) -> List<Int> { reply.map(served => Int(served?.size else 0)) }

fn total_of(past: [List<Served?>], series: Size) -> Int {
  past.sum(reply => sizes_in(reply)[series])
}

test "what a series missed while its point didn't fit is made up once it does" {
  var sources: List<Source> = [begun(wandering(500, seed: 1)), begun(bulky(500)), source(calm())]
  var past = List<List<Served?>>()
  for _ in 0..20 {
    sources[2] = source(calm())
    refine(edit sources, edit past, size_for_ends_and_a_point(sources))
  }

  expect total_of(past, 0) > 600 and total_of(past, 1) == 0

  for _ in 0..10 { refine(edit sources, edit past, 300) }
  expect (total_of(past, 0) - total_of(past, 1)).abs() <= 100
}

// Refines one series at the least size that brings a point, until its reader has `count` of them.
fn point_by_point(history: History, count: Size) -> Held {
  var sources: List<Source> = [begun(history)], past = List<List<Served?>>()
  while sources[0].holding.points.size < count {
    refine(edit sources, edit past, needed_for(sources))
  }

  sources[0].holding.points
}

test "one-point follow-ups work on the error as well as on outages, as one reply does" {
  history = wandering(2_000, seed: each(1..4), run: 10)
  held = point_by_point(history, 16).keys().sorted()
  chosen: List<Size> = held.map(at => history.readings.count(reading => reading.at < at))
  at_once = history.curve(Picks.new(history, Map(), 14).chosen(14))

  // They may not be the same points, since these outages are all as long as each other.
  expect history.curve(chosen).error * 4 <= at_once.error * 5
  expect history.curve(chosen).points.count(point => point.link is :outage) >= 3
}

test "a new last reading in each follow-up doesn't use up a turn" {
  // The outages get shorter, and the spikes are far from the longest of them.
  var readings = List<(Int, Int)>(), at = 0
  for i in 0..220 {
    at += if i % 10 == 0 { 900 - i } else { 5 }
    readings.push((at, if i is 115 | 155 | 195 { 1_000 } else { 0 }))
  }

  var sources: List<Source> = [begun(history_of(readings[..200]))], past = List<List<Served?>>()
  var is_at_outage = List<Bool>()
  for size in 201..207 {
    sources[0].history = history_of(readings[..size])
    var max_size = needed_for(sources)
    while reply_of(sources, max_size).parts[0].update.times.size < 2 { max_size += 1 }
    [pick, _] = reply_of(sources, max_size).parts[0].update.times
      else panic("it has one pick and the new end")

    is_at_outage.push(pick < readings[50].0)
    refine(edit sources, edit past, max_size)
  }

  expect is_at_outage == [true, false, true, false, true, false]
}

test "what a high priority leaves of each reply doesn't put a low one ever further ahead" {
  set_time_limit(120s)
  var sources: List<Source> = [begun(squares(4_000), 1_000), begun(wandering(300, seed: 1))]
  var past = List<List<Served?>>()
  for _ in 0..40 { refine(edit sources, edit past, 600) }
  expect total_of(past, 0) > 12_000 and total_of(past, 1) <= 150
}

test "a series that's nearly done is served early, and leaves the rest of its debt to the others" {
  sources = [begun(wandering(2_000, seed: 1)), begun(wandering(10, seed: 2))]
  ahead = Served { priority: 1, size: 900, has_enough: false }
  reply = Reply.new(sources, "c", 1_000, ledger_of(2, [[ahead, Served { ..ahead, size: 0 }]]))
  expect reply.parts[1].sent.done and reply.body.size >= 800
}

test "a size that holds a curve's last two points isn't refused, though it can't hold just one" {
  tall = 100_000_000_000_000
  sources = [begun(history_of([(0, 0), (1, tall), (2, tall), (3, 0)]))]
  reply = reply_of(sources, needed_for(sources))
  expect reply.parts[0].sent.done
  expect reply.parts[0].text.size < Part.new(sources[0], [0, 1, 3]).text.size
}

data Drawn { steps: List<Step>, priority: Priority }
type Several = List<Drawn> where 1 <= it.size <= 5
type SmallSize = Int where 0 <= it <= 500

// The sizes are used in turn. In between, the manager may change what counts as an outage, so that
// a reply has links to correct.
test "every reply brings a point until the curves are exact, or else names a size that does" (
  drawn: Several,
  max_sizes: [SmallSize; 3],
  has_short_gap: [Bool; 4],
) {
  var drawings = List.filled(drawn.size, Drawing {})
  for turn in 0..drawn.sum(series => series.steps.size) + 2 {
    sources = List.filled_by(drawn.size, i => {
      history = history_from(drawn[i].steps, if has_short_gap[turn % 4] { 5 } else { 10 })
      Source { ..source(history, drawn[i].priority), holding: drawings[i].holding() }
    })

    max_size = max_sizes[turn % 3]
    reply = reply_of(sources, max_size) catch e {
      expect e.needed > max_size
      expect reply_of(sources, e.needed - 1) fails TooSmall { needed: e.needed }
      reply_of(sources, e.needed)
    }

    before = drawings.sum(drawing => drawing.points.size)
    for i, edit drawing in drawings { drawing.apply(json.parse(reply.body).at("series").item(i)) }

    expect drawings.sum(drawing => drawing.points.size) > before
      or drawings.all(drawing => drawing.is_done)
  }
}

type Tick = Int where -25 <= it <= 120
data Wish { ends: (Tick, Tick)?, max_error: u16?, max_size: SmallSize, has_short_gap: Bool }

test "each zoom is true, stops at enough, and brings a point or names a size that does" (
  drawn: Several,
  wishes: [Wish; 6],
) {
  set_time_limit(120s)
  var drawings = List.filled(drawn.size, Drawing {})
  for wish in wishes {
    goal = Goal {
      range: wish.ends.map(((a, b)) => Range { from: min(a, b), to: max(a, b) }),
      max_error: wish.max_error.map(given => Int(given)),
    }

    sources = List.filled_by(drawn.size, i => {
      history = history_from(drawn[i].steps, if wish.has_short_gap { 5 } else { 10 })
      Source { ..source(history, drawn[i].priority), holding: drawings[i].holding(), goal }
    })

    needed = needed_for(sources)
    expect reply_of(sources, needed - 1) fails TooSmall { needed }
    body = reply_of(sources, max(wish.max_size, needed)).body
    var all_have_enough = true
    for i, edit drawing in drawings {
      if not drawing.zoom(json.parse(body).at("series").item(i), sources[i].history, goal) {
        all_have_enough = false
      }
    }

    expect all_have_enough or body.contains(`"times"`)
  }
}

test "once a series is within its `max_error`, its points all go to outages" {
  history = history_of([(0, 0), (1, 9), (2, -9), (3, 0), (30, 0), (31, 9), (32, 0)])
  asked = Source { ..source(history), goal: Goal { max_error: 9 } }
  expect reply_of([asked], 1_000).parts[0].update.times == [0, 3, 30, 32]
}

// A series in a brief request, whose reader holds its two ends and knows their error.
fn briefly(name: Str, history: History) -> Source {
  var asked = Source { ..begun(history), name, is_brief: true }
  asked.holding.error = history.error_between(0, history.readings.size - 1)
  asked
}

fn calm(max_gap_ms: Int = 10) -> History { history_of([(0, 1), (10, 1)], max_gap_ms) }

test "a reply that skips every series needs room for just its cursor" {
  (sources, body) = ([briefly("a", calm()), briefly("b", calm())], `{"cursor":"c","series":[]}`)
  expect needed_for(sources) == body.size and reply_of(sources, body.size).body == body
}

test "skipped series take no space, wherever they come" {
  (busy, idle) = (briefly("a", wandering(500, seed: 1)), briefly("b", calm()))
  (mixed, alone) = ([idle, busy, idle], [Source { ..busy, is_brief: false }])
  expect needed_for(mixed) == needed_for(alone)

  max_size = needed_for(alone) + each(0..30)
  (brief, plain) = (reply_of(mixed, max_size), reply_of(alone, max_size))
  expect brief.body == plain.body and brief.body_without_cursor() == plain.body_without_cursor()
}

test "a series that's waiting is skipped, unless a late reading has raised its error" {
  // This one's ends have to come, so the least reply has no room for another point.
  busy = Source { ..source(calm()), is_brief: true }
  var waiting = briefly("b", bulky(500))
  expect not least_reply([busy, waiting]).body.contains(`"b"`)

  readings = bulky(500).readings.map(reading => (Int(reading.at), Int(reading.value)))
  waiting.history = history_of((readings + [(1, -900_000_000_000_000)]).sorted())
  reply = least_reply([busy, waiting])
  error = waiting.history.error_between(0, 500)
  expect reply.body.ends_with(",\{\"name\":\"b\",\"error\":{error},\"done\":false}]}")
  expect reply.parts[0].brings_a_point()
}

fn least_reply(sources: [Source]) -> Reply { reply_of(sources, needed_for(sources)) }

test "a finished series isn't skipped if it has a link to correct" {
  corrected = Source { ..briefly("a", calm()), history: calm(max_gap_ms: 5) }
  expect least_reply([corrected]).body
    == `{"cursor":"c","series":[{"name":"a","error":0,"done":true,"outage":[1,0]}]}`
}

type NameSize = Int where 1 <= it <= 64
data Rival { priority: Priority, name_size: NameSize, is_flaky: Bool }
type Rivals = List<Rival> where 2 <= it.size <= 5

// Even the least holds any one point of these series, with its name.
const max_brief_size = 340
type BriefSize = Int where 252 <= it <= max_brief_size

// No series may ever be a whole reply ahead of its due, so none is ever more than a few behind.
test "however often a series is skipped, and however long its name is, it stays near its share" (
  rivals: Rivals,
  max_sizes: [BriefSize; 3],
) {
  set_time_limit(120s)
  var sources = List.filled_by(rivals.size, i => {
    history = wandering(2_500, seed: i, run: if rivals[i].is_flaky { 9 } else { 2_500 })
    Source { ..briefly("s".repeat(rivals[i].name_size), history), priority: rivals[i].priority }
  })

  var past = List<List<Served?>>(), tally = Tally.new(sources.size)
  for turn in 0..30 {
    refine(edit sources, edit past, max_sizes[turn % 3])
    tally.add(sizes_in(past[turn]), rivals.map(rival => Int(rival.priority)))
    expect tally.leads().all(lead => lead <= F64(max_brief_size))
  }
}

// These are close together, so that the series have to take turns.
type LowPriority = Int where 1 <= it <= 9
type Priorities = List<LowPriority> where 3 <= it.size <= 6
type Place = Int where 0 <= it <= 5

// Every other follow-up has a `max_error` that any curve meets, for each series but a pair of the
// `needy`, which are used in turn.
test "whichever series have enough in between, each gets its share of the other follow-ups" (
  priorities: Priorities,
  needy: [(Place, Place)?; 3],
  max_size: BriefSize,
) {
  set_time_limit(120s)
  var sources = List.filled_by(priorities.size, i => {
    Source { ..briefly("s", wandering(5_000, seed: i)), priority: priorities[i] }
  })

  var past = List<List<Served?>>(), tally = Tally.new(sources.size)
  for turn in 0..120 {
    (is_brief, pair) = (turn % 2 == 0, needy[turn / 2 % 3])
    var weights = List<Int>()
    for i, edit asked in sources {
      is_sated = not is_brief and pair?.0 != i and pair?.1 != i
      asked.is_brief = is_brief
      asked.goal = Goal { max_error: if is_sated { 1_000_000 } else { none } }
      weights.push(if is_sated { 0 } else { asked.priority })
    }

    refine(edit sources, edit past, if is_brief { max_size } else { needed_for(sources) + 100 })
    tally.add(sizes_in(past[turn]), weights)
    expect tally.leads().all(lead => lead <= F64(max_brief_size))
  }
}

data Contender { priority: LowPriority, name_size: NameSize, is_bulky: Bool }
type Contenders = List<Contender> where 2 <= it.size <= 4

// The most bytes that one point of these series takes in their lists.
const max_point_size = 60

test "at the least size that's accepted, each series gets its share, whatever its points cost" (
  contenders: Contenders,
  is_brief: Bool,
) {
  set_time_limit(120s)
  var sources = List.filled_by(contenders.size, i => {
    Contender { priority, name_size, is_bulky } = contenders[i]
    history = if is_bulky { bulky(1_000) } else { wandering(1_000, seed: i) }
    Source { ..briefly("s".repeat(name_size), history), priority, is_brief }
  })

  priorities = contenders.map(contender => Int(contender.priority))
  var past = List<List<Served?>>(), tally = Tally.new(sources.size)
  for turn in 0..40 {
    refine(edit sources, edit past, needed_for(sources))
    tally.add(sizes_in(past[turn]), priorities)
    expect tally.leads().all(lead => lead <= 2.0 * F64(max_point_size))
  }
}
