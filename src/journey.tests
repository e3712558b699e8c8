fn points_of(text: Str) -> List<(Milliseconds, Pace)> {
  parse(text, 2).points.map(point => (point.time, point.pace))
}

test "the pace is 0 at first, and holds after the last pace line" {
  expect points_of("2.5 pace 4.125\n9 passage 1") == [(0, 0), (2500, 4125), (9000, 4125)]
  expect points_of("1 passage 0") == [(0, 0), (1000, 0)]
}

test "a call doesn't interrupt a change of pace" {
  expect points_of("1 pace 1\n2 passage 0\n3 pace 5") == points_of("1 pace 1\n3 pace 5")
}

test "a sound line doesn't interrupt a change of pace" {
  expect points_of("1 pace 1\n2 sound off\n2.5 sound on\n3 pace 5")
    == points_of("1 pace 1\n3 pace 5")
}

test "a sound line may be the last line, or the only one" {
  expect points_of("1 pace 2\n3 sound on") == [(0, 0), (1000, 2000), (3000, 2000)]
  expect points_of("1 sound off") == [(0, 0), (1000, 0)]
}

test "comments, blank lines, spaces and a Windows editor's marks are skipped" {
  expect parse("\u{feff}# Go.\r\n\r\n \t\n  # Now.\n .5\tpace  02. \r\n86400 pace 50", 0)
    == parse("0.500 pace 2\n86400.000 pace 50.000\n", 0)
}

test "a journey with nothing to do is empty" {
  expect parse(each("", "\n", "# 1 pace 2\n \n"), 1) fails :empty
}

fn problem_with(text: Str) -> Problem? {
  _ = parse(text, 2) catch problem { return problem }
  none
}

test "the first bad line is named, counting every line" (mistake: Mistake) {
  lines: List<Str> = match mistake {
    :bad_words => [
      "2", "2 pace", "2 pace 1 # Go.", "2 Pace 1", "2 whistle 0", "2 sound", "2 sound low",
      "2 sound OFF", "2 sound 0", "2 sound on off",
    ]
    :bad_time => [
      "-0 pace 1", "86400.001 pace 1", "2.0000 pace 1", "2e0 pace 1", ". pace 1",
      "86400.001 sound on",
    ]
    :goes_back => ["0.999 pace 1", "0 passage 0", "0.999 sound off"]
    :bad_pace => ["2 pace 50.001", "2 pace -1", "2 pace +1", "2 pace 1,5", "2 pace 0.0001"]
    :unknown_passage => [
      "2 passage 2",
      "2 passage -1",
      "2 passage 0.0",
      "2 passage 18446744073709551616",
    ]
  }

  for line in lines {
    expect problem_with("# Start.\n\n1 passage 1\n{line}\nnonsense") == :bad_line(4, mistake)
  }
}

test "reads back any lines that are in order" (lines: List<(Milliseconds, Action)>) {
  var text = "0 pace 0\n", points = List.filled(2, Point { time: 0, pace: 0 }), calls = List<Call>()
  var switches = List<SwitchAtMillisecond>()
  for (time, action) in lines.sorted_by(line => line.0) {
    match action {
      :pace(pace) => {
        text.add("{ThreePlaces.units(time)} pace {ThreePlaces.units(pace)}\n")
        points.push(Point { time, pace })
      }
      :passage(number) => {
        text.add("{ThreePlaces.units(time)} passage {number % 300}\n")
        calls.push(Call { time, passage: number % 300 })
      }
      :sound(is_on) => {
        text.add("{ThreePlaces.units(time)} sound {if is_on { "on" } else { "off" }}\n")
        switches.push(SwitchAtMillisecond { time, is_on })
      }
    }
  }

  trip = parse(text, 300)
  expect trip.points[..trip.points.size - 1] == points and trip.calls == calls
  expect trip.switches == switches
  expect trip.end() == (lines.map(line => line.0).max() else 0)
}
