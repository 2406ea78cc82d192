// Follow-ups that skip the series with nothing new.
import tasks
import server/scenarios { Reply }
import ../main { with_server }
import ./client {
  Body, Stated, add_series, ask_with, brings_a_point, expect_exact, follow, follow_briefly,
  follow_with, named_budget, names_in, post, refusal_of, restart, stated_in, times_in, wire_size,
}
import ./fixtures {
  begin_squares, each_minute, last_square, minutes, numbered_names, storm, weather,
}
import ./trial { Action, Extra, Tick, Trial, Which, positions_of }

with scenarios

// The series in `stormy` have the storm, and the rest are calm. The reply has just their ends.
fn begin_weather(names: [Text], stormy: [Text], budget: Int = 2_000) -> Reply {
  for name in names {
    add_series(name, if stormy.has(name) { each_minute(storm) } else { each_minute([1, 1]) })
  }

  max_error = Map.of(stormy, name => (copy name, 8_000_000))
  ask_with(Body { series: copy names, max_error, budget })
}

test "a brief follow-up skips finished series, and the next plain one lists them" {
  with_server(() => {
    second = follow_briefly(begin_weather(["air", "wind"], stormy: ["air"]))
    expect names_in(second) == ["air"]
    expect stated_in(second, 0) == Stated { error: 0, done: true }

    third = follow_briefly(second)
    expect third.status() == 200 and third.json_at("series") == "[]"
    expect follow(third, 2_000).json_at("series")
      == `[{"name":"air","error":0,"done":true},{"name":"wind","error":0,"done":true}]`
  })
}

test "a brief follow-up skips after a restart, and `brief` false changes nothing" {
  with_server(() => {
    first = begin_weather(["air", "wind"], stormy: ["air"])
    restart()
    expect names_in(follow_briefly(first)) == ["air"]

    (full, plain) = (follow_with(first, Body { brief: false }), follow(first, 2_000))
    expect names_in(full) == ["air", "wind"]
    expect full.body.replace(full.text_at("cursor"), plain.text_at("cursor")) == plain.body
  })
}

test "skipped series take none of a budget" {
  with_server(() => {
    first = begin_weather(numbered_names(64), stormy: ["s00"], budget: 20_000)
    expect named_budget(follow(first, 512)) > 512
    second = follow_briefly(first, 512)
    expect second.status() == 200 and names_in(second) == ["s00"] and wire_size(second) <= 512
    expect_exact(second, 1)
  })
}

test "a brief follow-up considers just the series that it names, in their order" {
  with_server(() => {
    first = begin_weather(["air", "wind", "snow"], stormy: ["air", "snow"])
    second = follow_with(first, Body { brief: true, series: ["wind"] })
    expect second.json_at("series") == "[]"
    third = follow_with(second, Body { brief: true, series: ["snow", "wind", "air"] })
    expect names_in(third) == ["snow", "air"]
    expect_exact(third, 2)
  })
}

test "`brief` is refused in a first request, with a goal, or unless it's true or false" {
  with_server(() => {
    first = begin_weather(["air", "wind"], stormy: ["air"])
    malformed = [
      `"brief":1`,
      `"brief":"true"`,
      `"brief":null`,
      `"brief":true,"from":0`,
      `"brief":true,"to":300000`,
      `"brief":true,"max_error":{}`,
      `"brief":true,"to":600001,"series":["never"]`,
    ]
    for fields in malformed { expect refusal_of(first, fields).status() == 400 }
    for brief in [true, false] {
      expect ask_with(Body { series: ["air"], brief }).status() == 400
    }

    expect names_in(follow_with(first, Body { ..minutes(0, 5), brief: false })) == ["air", "wind"]
  })
}

test "a brief reply tells me of a raised error once, whatever replies were lost or left it out" {
  set_time_limit(120s)
  with_server(() => {
    // Wind's ends put it so far ahead of its share that it gets no other point here.
    first = begin_squares(weather[..2], 800, priorities: [1_000, 1])
    expect names_in(follow_briefly(first, 600)) == ["air"]

    _ = post("wind", [(last_square - 1, "5000")])
    _ = follow_briefly(first, 600)
    second = follow_with(first, Body { brief: true, series: ["air"], budget: 600 })
    restart()

    third = follow_briefly(second, 600)
    expect names_in(third) == ["air", "wind"] and times_in(third, 1).is_empty()
    expect stated_in(third, 1) == Stated { error: 4_999_600_001 }
    expect names_in(follow_briefly(third, 600)) == ["air"]
  })
}

test "a brief follow-up at the same time as a late reading never loses it" {
  with_server(() => {
    first = begin_weather(["air", "wind"], stormy: [])
    replies = simulate(only: [], () => tasks.map_index(3, i => {
      if i == 1 { post("wind", [(30_000, "5")]) } else { follow_briefly(first) }
    }))

    expect replies[1].status() == 200
    for second in [replies[0], replies[2]] {
      expect names_in(second) + names_in(follow_briefly(second)) == ["wind"]
    }
  })
}

// A follow-up, and what happens before it. Both series get a reading at `late`, since few draws
// would otherwise raise the error of one that has to wait.
data BriefTurn {
  before: [Action; 2],
  late: Tick,
  listed: (Which, Which)?,
  is_plain: Bool,
  extra: Extra,
}

type BriefTurns = List<BriefTurn> where 1 <= it.size <= 10

test "a brief reply lists just the series with something new, and what I hold of the rest is true" (
  turns: BriefTurns,
) {
  set_time_limit(120s)
  with_server(() => {
    // With these names, the smallest budget holds only one series.
    var trial = Trial.begin(64, Body { to: 60 })
    for turn in turns {
      for action in turn.before { trial.disturb(action) }
      for which in Which.all { trial.disturb(:measure(which, turn.late)) }

      wanted = positions_of(turn.listed)
      asked = Body {
        series: turn.listed.map(_ => wanted.map(i => trial.names[i])),
        brief: not turn.is_plain,
      }

      _ = trial.follow(asked, turn.extra)

      before = copy trial.drawings
      for i in wanted {
        if names_in(trial.reply).find(trial.names[i]) is some(place) {
          trial.drawings[i].read(trial.reply, place)
        }

        trial.drawings[i].expect_faithful_to(trial.models[i].history())
      }

      expect names_in(trial.reply)
        == wanted
          .filter(i => turn.is_plain or trial.drawings[i] != before[i])
          .map(i => trial.names[i])
      expect brings_a_point(trial.reply) or wanted.all(i => trial.drawings[i].is_done)
    }
  })
}
