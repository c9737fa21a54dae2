// Renders a log that has nothing between its lines, and starts with a time. A line that starts with
// a space is a call, and `end` closes the trace.
fn render(source: [u8], time: [u8], lines: [[u8]]) -> Text {
  var excerpt = Excerpt(), log = copy time
  for n, line in lines {
    place = Place(log.size, line.size)
    log.extend(line)
    if n == 0 {
      excerpt.reset(Place(0, time.size), place)
    } else if line.starts_with(" ") {
      excerpt.add_call(place, is_repeat: line == lines[n - 1])
    } else if line == "end" {
      excerpt.add_closing_line(place)
    } else {
      excerpt.add_heading(place)
    }
  }

  example = excerpt.render(source, place => copy log[place.start()..][..place.size()])
  example.source + example.lines
}

fn shorten(lines: [Str]) -> List<Text> {
  render("s", "", lines.map(line => line.bytes)).lines()[1..].map(line => "{line.trim()}")
}

test "a short trace is shown whole" {
  lines = ["A", " 1", " 2", " 3", " 4", " 5", " 6", "B", "C", "end"]
  expect shorten(lines).join(",") == "A,1,2,3,4,5,6,B,C,end"
}

test "every call is shown or counted" {
  lines = ["A", " 1", " 1", " 2", " 3", " 4", " 4", " 5", " 6", " 7", " 8", " 8", " 8", "end"]
  expect shorten(lines).join(",") == "A,1  [2 times],2,3,... 3 more calls,6,7,8  [3 times],end"
}

test "a long chain keeps its first and last causes" {
  lines = ["A", " 1", "B", " 2", "C", " 3", " 4", "D", " 5", "E", " 6", "end"]
  expect shorten(lines).join(",") == "A,1,B,2,... 2 more causes,E,6,end"
}

test "a long line is clipped between characters" {
  expect shorten(["x".repeat(160)]) == ["x".repeat(160)]
  expect shorten(["x".repeat(159) + "é"]) == ["x".repeat(159) + "..."]
}

test "nothing from the log can control the terminal" (source: List<u8>, text: List<u8>) {
  heading = concat(["\u{1b}[2J", text])
  lines = render(concat(["\r\u{9b}", source]), text, [heading]).split('\n').list()
  expect lines.size == 3
  expect lines.all(line => line.char_list().all(char => not char.is_unsafe_to_print()))
}
