// The difference between the curve that a reader holds and a better one.
import ./curve { Curve, Link, Point, is_in_order }

// The times of the points that a reader holds, each with the link that follows it.
pub type Held = Map<Int, Link>

// `times` and `values` are the new points, whose links are lines unless they're listed. The other
// three list the points, new or held, whose link is now of that kind.
pub data Update {
  times: List<Int>,
  values: List<Int>,
  line: List<Int>,
  outage: List<Int>,
  patchy: List<Int>,
}

pub fn Update.new(held: Held, curve: Curve) -> Update {
  proved require is_in_order(curve.points)
  proved require every at, _ in held {
    any point in curve.points { point.at == at }
  }

  claim leads_to(result, held, curve)
  claim result.is_empty() == has_all_of(held, curve)

  fresh = curve.points.filter(point => not held.has(point.at))
  Update {
    times: fresh.map(point => point.at),
    values: fresh.map(point => point.value),
    line: relinked(held, curve.points, :line),
    outage: relinked(held, curve.points, :outage),
    patchy: relinked(held, curve.points, :patchy),
  }
}

pub fn Update.is_empty(self) -> Bool {
  @times.is_empty() and @line.is_empty() and @outage.is_empty() and @patchy.is_empty()
}

// Whether a reader already has each of the curve's points, with its link.
pub spec fn has_all_of(held: Held, curve: Curve) -> Bool {
  every point in curve.points { held.get(point.at) == point.link }
}

// The link that a reader has at a time once they've read `update`, by README.md's steps, if they
// had `before` there. It's none where they have no point.
pub spec fn link_after(update: Update, at: Int, before: Link?) -> Link? {
  if before is none and not update.times.has(at) { return none }
  if update.patchy.has(at) { return :patchy }
  if update.outage.has(at) { return :outage }
  if update.line.has(at) or update.times.has(at) { :line } else { before }
}

// Changes `held` as the reader does when they get this update.
pub fn Update.apply_to(self, edit held: Held) {
  claim every at: Int { held.get(at) == link_after(self, at, (old held).get(at)) }

  for done, sent in @times {
    invariant every at: Int {
      held.get(at) == if @times[..done].has(at) { :line } else { (old held).get(at) }
    }

    held[sent] = :line
  }

  set_links(edit held, @line, :line)
  set_links(edit held, @outage, :outage)
  set_links(edit held, @patchy, :patchy)
}

fn set_links(edit held: Held, times: [Int], link: Link) {
  claim every at: Int {
    held.get(at) == if (old held).has(at) and times.has(at) { link } else { (old held).get(at) }
  }

  for at in times {
    if held.put(at, link) is none { panic("a link is only set on a point that was sent") }
  }
}

// What's recorded of a reader is exactly the curve that they were sent, with each of its links.
pub proof fn records_the_curve(update: Update, held: Held, curve: Curve) {
  require leads_to(update, held, curve), is_in_order(curve.points)
  claim every point in curve.points {
    link_after(update, point.at, held.get(point.at)) == point.link
  }

  claim every at: Int {
    link_after(update, at, held.get(at)) is none or any point in curve.points { point.at == at }
  }
}

fn relinked(held: Held, points: [Point], link: Link) -> List<Int> {
  claim sets_links(result, link, held, points)

  points
    .filter(point => point.link == link and (held.get(point.at) else :line) != link)
    .map(point => point.at)
}

// Whether a reader who holds `held` ends up with exactly `curve`, and is sent no point twice.
pub spec fn leads_to(update: Update, held: Held, curve: Curve) -> Bool {
  opaque
  (every at in update.times { not held.has(at) })
    and (every j in 0..update.times.size {
      every i in 0..j { update.times[i] < update.times[j] }
    })
    and (every point in curve.points { held.has(point.at) or update.times.has(point.at) })
    and (every at, _ in held {
      any point in curve.points { point.at == at }
    })
    and update.values.size == update.times.size
    and (every i, at in update.times {
      any point in curve.points { point.at == at and point.value == update.values[i] }
    })
    and sets_links(update.line, :line, held, curve.points)
    and sets_links(update.outage, :outage, held, curve.points)
    and sets_links(update.patchy, :patchy, held, curve.points)
}

// Whether `listed` has only points with this link, and has each that the reader would get wrong.
spec fn sets_links(listed: [Int], link: Link, held: Held, points: [Point]) -> Bool {
  opaque
  (every at in listed {
    any point in points { point.at == at and point.link == link }
  })
    and every point in points {
      if point.link == link {
        listed.has(point.at) or (held.get(point.at) else :line) == link
      }
    }
}
