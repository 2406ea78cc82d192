import ./range { Range }
import ./samples { history_of }

fn text_of(readings: [(Int, Int)], chosen: [Size]) -> Text {
  source = Source { name: "air", priority: 1, history: history_of(readings) }
  Part.new(source, chosen).text
}

expect text_of([], []) == `{"name":"air","error":0,"done":true}`

expect text_of([(10, 50), (15, 70), (20, 50), (60, 100)], [0, 2, 3])
  == `{"name":"air","error":20,"done":false,"times":[10,1,1,4],"values":[50,1,0,1],"outage":[20,1]}`

test "a curve with a hidden outage isn't done, even if it has no error" {
  expect text_of([(10, 0), (20, 0), (60, 0)], [0, 2]).contains(`"error":0,"done":false`)
}

test "a part's lists are counted with their names and commas" {
  source = Source { name: "air", priority: 1, history: history_of([(0, 5), (60, 7)]) }
  expect Part.new(source, [0, 1]).lists_size()
    == `,"times":[60,0,1],"values":[1,5,2],"outage":[1,0]`.size
}

test "a range with no readings has no error, and what's said of it isn't counted as a list" {
  goal = Goal { range: Range { from: 1, to: 2 } }
  part = Part.new(Source { name: "air", priority: 1, history: history_of([]), goal }, [])
  expect part.text == `{"name":"air","error":0,"done":true,"range_error":0,"enough":true}`
  expect part.lists_size() == 0
}
