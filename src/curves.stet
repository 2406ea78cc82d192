// The routes that send curves.
import codec
import error
import json { Json }
import server/http { Request, Response, SignedIn }
import server/saved_state
import server/verbs { Verbs }
import ./chains
import ./focus { Focus, MaxErrors, Names }
import ./reading { Time, first_time, last_time }
import ./receipts
import ./reply { Reply, TooSmall, are_honest, is_body_of, is_worth_sending }
import ./state { database, State, Window }
import ./window_end { Ending, is_newest_or_open, window_after }
import ./workload
import ./stored

// The status line and the headers cross the link too, so this much of a budget is kept for them.
// They take up to 234 bytes, when the server has TLS in front of it and so sends HSTS, and a client
// that waits for "100 Continue" is sent 25 more.
pub const max_head_size = 260

type Budget = Int where 512 <= it <= 1_000_000

// The most readings that one request may cover, in all of its series together.
const max_readings = 10_000_000

pub fn add_routes(edit router: http.Router<Text>) {
  // The largest chains take up to 1.2 GB. Their readings and points count twice against the
  // server's limit while the store is being read, so those are kept with no copy and no spare room.
  options = http.Options { time_limit: 5m, cpu: 10s, memory: 2 << 30, cancel_on_disconnect: true }
  router.with(options, group => {
    group.write("POST /curves", start)
    group.write("POST /curves/:cursor", follow_up)
  })
}

data Start {
  series: Names,
  from: Time = first_time,
  to: Time?,
  max_error: MaxErrors?,
  budget: Budget,
}

Start is Json { null_is_none = false }

data FollowUp {
  series: Names?,
  from: Time?,
  to: Time?,
  max_error: MaxErrors?,
  brief: Bool = false,
  budget: Budget,
}

FollowUp is Json { null_is_none = false }

// A request for one reply, whichever route it came by. `earlier` is the cursor that it follows up.
data Order { window: Window, focus: Focus, ending: Ending, earlier: Text?, budget: Budget }

fn Order.max_body_size(self) -> Int { @budget - max_head_size }

fn start(caller: SignedIn<Text>, request: Request, wanted: Start) -> Response {
  // The first reply covers all that was asked for.
  claim before reply_to(order: asked) {
    Order { window, focus, earlier, .. } = asked
    (window.series, window.from, window.to)
        == (wanted.series, wanted.from, wanted.to else last_time)
      and focus.series == wanted.series
      and focus.range is none
      and identical(focus.max_errors, wanted.max_error)
      and not focus.is_brief
      and earlier is none
  }

  // So does the rest of the chain, but with no `to`, it ends at that reply's last point.
  claim before receipts.add(window: kept, reply: reply) {
    (kept.series, kept.from) == (wanted.series, wanted.from)
      and if wanted.to is some(to) { kept.to == to } else { is_newest_or_open(kept.to, reply) }
  }

  window = Window { series: wanted.series, from: wanted.from, to: wanted.to else last_time }
  focus = Focus.new(window, max_errors: wanted.max_error)
  ending: Ending = if wanted.to is none { :at_last_point } else { :unchanged }
  order = Order { window, focus, ending, earlier: none, budget: wanted.budget }
  send_in_turn(caller, request, order)
}

fn follow_up(caller: SignedIn<Text>, request: Request, cursor: Str, wanted: FollowUp) -> Response {
  // A chain's window never moves.
  claim before reply_to(order: asked) {
    any receipts.find(cursor: id) returned receipt {
      id == cursor and asked.window == receipt.window
    }
  }

  claim before receipts.add(window: kept) {
    any receipts.find(cursor: id) returned receipt { id == cursor and kept == receipt.window }
  }

  // The reply is for what this request asked, whatever earlier ones did.
  claim before reply_to(order: asked) {
    Order { window, focus, .. } = asked
    focus.series == (wanted.series else window.series)
      and (focus.range is none) == (wanted.from is none and wanted.to is none)
      and (if focus.range is some(range) {
        (range.from, range.to) == (wanted.from else window.from, wanted.to else window.to)
      })
      and identical(focus.max_errors, wanted.max_error)
      and focus.is_brief == wanted.brief
  }

  // A brief reply has no goal, so a series only has enough in it if it's done.
  claim before reply_to {
    if wanted.brief {
      wanted.from is none and wanted.to is none and wanted.max_error is none
    }
  }

  window = database.read(request, state => receipts.find(state, caller.id, cursor).window)
  focus = Focus.new(window, wanted.series, wanted.from, wanted.to, wanted.max_error, wanted.brief)
  order = Order { window, focus, ending: :unchanged, earlier: cursor, budget: wanted.budget }
  send_in_turn(caller, request, order)
}

fn send_in_turn(caller: SignedIn<Text>, request: Request, order: Order) -> Response {
  loaded = Window { ..order.window, series: order.focus.series }
  workload.in_turn(request, caller.id, loaded, order.earlier, () => send(caller, request, order))
}

// Sends what the reader lacks if they have the reply that's followed up, and all before it.
// A receipt is never changed, so a reader who loses a reply can use the same cursor again.
fn send(caller: SignedIn<Text>, request: Request, order: Order) -> Response {
  claim before http.json(_, body) { max_head_size + body.size <= order.budget }

  // The claims here are about `http.json`, so no response is made another way, or changed after it.
  claim if succeeds {
    any http.json returned response { identical(result, response) }
  }

  // What's sent is the reply that was worked out for this reader and this order.
  claim before http.json(_, body) {
    any reply_to(reader: reader, order: asked) returned reply {
      reader == caller.id
        and identical(asked, order)
        and (body == reply.body or body == reply.body_without_cursor())
    }
  }

  // A reply has a cursor only once a change has saved its receipt.
  claim before http.json(_, body) {
    any reply_to(cursor: cursor) returned reply {
      body == reply.body_without_cursor()
        or any receipts.add(cursor: id, window: kept, earlier: after, reply: saved) returned _ {
          (id, after) == (cursor, order.earlier)
            and kept == window_after(reply, order.window, order.ending)
            and identical(saved, reply)
            and saved_state.Database.change returned _
        }
    }
  }

  // The budget that a refusal names leaves the body just the room that it was found to need.
  claim before budget_too_small(named) {
    any reply_to failed TooSmall(small) { named - max_head_size == small.needed }
  }

  // A reader is told to start again only if the largest budget wouldn't do.
  claim before too_many_corrections() {
    any reply_to failed TooSmall(small) {
      every other: Budget { other - max_head_size < small.needed }
    }
  }

  cursor = codec.base64_url(Random.bytes(12))
  reply = database.read(request, state => {
    reply_to(state, caller.id, order, cursor)
  }) catch TooSmall(small) {
    fail budget_too_small(Budget.of(small.needed + max_head_size) else fail too_many_corrections())
  }

  kept = window_after(reply, order.window, order.ending)
  database.change(caller, (state, tx) => {
    receipts.add(edit state, tx, cursor, kept, order.earlier, reply)
  }) catch error.Error { status: 507, .. } {
    // A full disk shouldn't cut readers off, but this reply can't be followed up.
    return http.json(200, reply.body_without_cursor())
  }

  http.json(200, reply.body)
}

fn budget_too_small(needed: Int) -> error.Error {
  // A reader can ask again with the budget that's named.
  proved require Budget.of(needed) is not none

  error.new(422, "This needs a budget of at least {needed}.", code: "budget_too_small")
}

// Nothing else can outgrow the largest budget, and corrections can't be put off to a later reply,
// since the reader would go on drawing lines across outages.
fn too_many_corrections() -> error.Error {
  error.new(422, "No budget can correct your links. Start again.", code: "too_many_corrections")
}

fn reply_to(state: State, reader: Str, order: Order, cursor: Str) -> Reply {
  claim if succeeds {
    result.body.size <= order.max_body_size()
      and result.body_without_cursor().size <= order.max_body_size()
  }

  claim if succeeds {
    is_body_of(result.body, cursor, result.parts) and is_worth_sending(result.parts)
  }

  claim if fails TooSmall(small) { small.needed > order.max_body_size() }

  // The reply is honest about the stored readings, and about what the stored receipts say was sent.
  claim if succeeds {
    Order { window, focus, earlier, .. } = order
    any chains.chain_to(positions: positions, others: others) returned chain {
      focus.is_at(positions, window)
        and others == focus.left_out_of(window)
        and chains.is_chain_to(state, reader, earlier, positions, others, chain)
        and any stored.sources returned found {
          found.size == focus.series.size
            and stored.are_stored(found, state, window, focus, chain.holdings)
            and are_honest(result.parts, found)
        }
    }
  }

  // Shares go on from what that chain recorded.
  claim before Reply.new(ledger: ledger) {
    any chains.chain_to returned chain { identical(ledger, chain.ledger) }
  }

  Order { window, focus, earlier, .. } = order
  chain =
    chains.chain_to(state, reader, earlier, focus.positions_in(window), focus.left_out_of(window))
  found = stored.sources(state, window, focus, take chain.holdings, max_readings)
  Reply.new(found, cursor, order.max_body_size(), chain.ledger)
}
