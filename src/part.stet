// One series' part of a reply, as the JSON that's sent.
import json { Json }
import ./curve { Curve, History, exact_leaves_nothing_out, is_faithful, leaves_nothing_out }
import ./goal { Goal, are_enough, chosen_are_enough, is_enough, is_range_error, met_is_enough }
import ./holding { Holding }
import ./packed { can_pack, pack, unpacks_to }
import ./picks { Picks, can_follow, chosen_can_follow }
import ./state { Priority }
import ./update { Update, has_all_of, leads_to }

// A series that a reader asked for, and what they already have of it.
pub data Source {
  name: Text,
  priority: Priority,
  history: History,
  holding: Holding = Holding {},
  goal: Goal = Goal {},
  is_brief: Bool = false,
}

// The lists are an Update's, packed, and an empty one is left out. `done` says that the curve is
// exact, so that there's nothing more to send. `enough` is left out unless the reader gave a goal,
// and `range_error` unless that has a range.
pub data Sent is Json {
  name: Text,
  error: Int,
  done: Bool,
  range_error: Int? = none,
  enough: Bool? = none,
  times: List<Int>? = none,
  values: List<Int>? = none,
  line: List<Int>? = none,
  outage: List<Int>? = none,
  patchy: List<Int>? = none,
}

// `curve` is what the reader has once they've read `text`. A part that's skipped isn't sent, but
// it's recorded as any other is.
pub data Part {
  curve: ProofOnly<Curve>,
  update: Update,
  sent: Sent,
  text: Text,
  has_enough: Bool,
  is_skipped: Bool,
}

// Whether the part's text gives the reader a faithful curve, states its error, repeats no point,
// says that it's done just when nothing is left out, and is true about their goal. A brief
// reply skips it just when the reader already has that curve and that error.
pub spec fn is_honest(part: Part, source: Source) -> Bool {
  opaque
  Part { update, sent, text, .. } = part
  curve: Curve = part.curve
  is_faithful(source.history, curve)
    and leads_to(update, source.holding.points, curve)
    and json.spells(text, sent)
    and sent.name == source.name
    and sent.error == curve.error
    and sent.done == leaves_nothing_out(source.history, curve.points)
    and answers_goal(part, source)
    and part.is_skipped
      == (source.is_brief
        and has_all_of(source.holding.points, curve)
        and curve.error == source.holding.error)
    and (if part.is_skipped { update.is_empty() })
    and carries(sent.times, update.times)
    and carries(sent.values, update.values)
    and carries(sent.line, update.line)
    and carries(sent.outage, update.outage)
    and carries(sent.patchy, update.patchy)
}

// Whether the reader is told `enough` just when their goal is met. With none, enough is `done`.
// With a range, they also have its edge readings, and are told the least error that's true of it.
spec fn answers_goal(part: Part, source: Source) -> Bool {
  Source { history, goal, .. } = source
  curve: Curve = part.curve
  part.has_enough == is_enough(history, curve.points, goal)
    and is_range_error(part.sent.range_error, history, curve.points, goal)
    and goal.span().has_edges_on(history, curve.points)
    and if goal.range is none and goal.max_error is none {
      part.sent.enough is none and part.has_enough == part.sent.done
    } else {
      part.sent.enough == part.has_enough
    }
}

// Skipping doesn't compare `done`, since that follows from the error and the links that are held.
pub proof fn skipping_keeps_done(part: Part, source: Source) {
  require is_honest(part, source), part.is_skipped
  claim part.sent.done
    == (source.holding.error == 0
      and every _, link in source.holding.points { link is not :patchy })

  exact_leaves_nothing_out(source.history, part.curve)
}

spec fn carries(field: List<Int>?, numbers: [Int]) -> Bool {
  if field is some(packed) { unpacks_to(packed, numbers) } else { numbers.size == 0 }
}

// The part that has the first `count` picks.
pub fn Part.of_picks(source: Source, picks: Picks, count: Size) -> Part {
  proved require picks.suits(source.history, source.holding.points, source.goal.span())
  proved require count <= picks.count()
  claim is_honest(result, source)
  claim if count > 0 { result.brings_a_point() }
  claim if count == 0 and are_enough(source.history, picks.required, source.goal) {
    result.has_enough
  }

  proof chosen_can_follow(picks, count, source.history, source.holding.points, source.goal.span())
  Part.new(source, picks.chosen(count))
}

// The part that brings the reader to the curve through the readings at the positions in `chosen`.
pub fn Part.new(source: Source, chosen: [Size]) -> Part {
  proved require can_follow(chosen, source.history, source.holding.points)
  proved require source.goal.span().has_edges_in(source.history, chosen)
  claim is_honest(result, source)
  claim if are_enough(source.history, chosen, source.goal) { result.has_enough }
  claim every position in chosen {
    source.holding.points.has(source.history.readings[position].at) or result.brings_a_point()
  }

  curve = source.history.curve(chosen)
  update = Update.new(source.holding.points, curve)
  range_error = source.goal.range.map(range => range.error(source.history, chosen, curve.points))
  has_enough = source.goal.is_met_by(curve, range_error)
  proof met_is_enough(source.goal, source.history, curve, range_error)
  proof chosen_are_enough(source.goal, source.history, chosen, curve.points)

  sent = Sent {
    name: source.name,
    error: curve.error,
    done: curve.is_exact(),
    range_error,
    enough: if source.goal.is_given() { has_enough } else { none },
    times: field(update.times),
    values: field(update.values),
    line: field(update.line),
    outage: field(update.outage),
    patchy: field(update.patchy),
  }

  // A late reading can raise the error without bringing a point, and the reader has to be told.
  is_skipped = source.is_brief and update.is_empty() and curve.error == source.holding.error
  Part { text: json.encode(sent), curve: proof_only(curve), update, sent, has_enough, is_skipped }
}

// The bytes that it takes in a reply, with a comma after it.
pub fn Part.size(self) -> Int {
  if @is_skipped { 0 } else { @text.size + 1 }
}

pub fn Part.brings_a_point(self) -> Bool { not @update.times.is_empty() }

// The bytes of its lists, each with its name and the comma before it.
pub fn Part.lists_size(self) -> Size {
  Sent { name, error, done, range_error, enough, .. } = @sent
  @text.size - json.encode(Sent { name, error, done, range_error, enough }).size
}

fn field(numbers: [Int]) -> List<Int>? {
  proved require can_pack(numbers)

  if numbers.is_empty() { none } else { pack(numbers) }
}
