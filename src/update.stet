// The difference between the curve that a reader holds and a better one.
import ./curve { Curve, Link, Point }

// The times of the points that a reader holds, each with the link that follows it.
pub type Held = Map<Int, Link>

// `times` and `values` are the new points, whose links are lines unless they're listed. The other
// three list the points, new or held, whose link is now of that kind.
pub data Update {
  times: List<Int>,
  values: List<Int>,
  line: List<Int>,
  outage: List<Int>,
  patchy: List<Int>,
}

pub fn Update.new(held: Held, curve: Curve) -> Update {
  claim leads_to(result, held, curve)

  on_curve = Set.of(curve.points.map(point => Int(point.at)))
  if not held.all((at, _) => on_curve.has(at)) { panic("a reader's points stay on the curve") }

  fresh = curve.points.filter(point => not held.has(point.at))
  Update {
    times: fresh.map(point => point.at),
    values: fresh.map(point => point.value),
    line: relinked(held, curve.points, :line),
    outage: relinked(held, curve.points, :outage),
    patchy: relinked(held, curve.points, :patchy),
  }
}

// Changes `held` as the reader does when they get this update.
pub fn Update.apply_to(self, edit held: Held) {
  claim every at: Int {
    if (old held).has(at) or @times.has(at) { held.has(at) }
  }

  for at in @times + @line { held[at] = :line }
  for at in @outage { held[at] = :outage }
  for at in @patchy { held[at] = :patchy }
}

fn relinked(held: Held, points: [Point], link: Link) -> List<Int> {
  claim sets_links(result, link, held, points)

  points
    .filter(point => point.link == link and (held.get(point.at) else :line) != link)
    .map(point => point.at)
}

// Whether a reader who holds `held` ends up with exactly `curve`, and is sent no point twice.
pub spec fn leads_to(update: Update, held: Held, curve: Curve) -> Bool {
  opaque
  (every at in update.times { not held.has(at) })
    and (every point in curve.points { held.has(point.at) or update.times.has(point.at) })
    and (every at, _ in held {
      any point in curve.points { point.at == at }
    })
    and update.values.size == update.times.size
    and (every i, at in update.times {
      any point in curve.points { point.at == at and point.value == update.values[i] }
    })
    and sets_links(update.line, :line, held, curve.points)
    and sets_links(update.outage, :outage, held, curve.points)
    and sets_links(update.patchy, :patchy, held, curve.points)
}

// Whether `listed` has only points with this link, and has each that the reader would get wrong.
spec fn sets_links(listed: [Int], link: Link, held: Held, points: [Point]) -> Bool {
  opaque
  (every at in listed {
    any point in points { point.at == at and point.link == link }
  })
    and every point in points {
      if point.link == link {
        listed.has(point.at) or (held.get(point.at) else :line) == link
      }
    }
}
