const sample = "// A garden.\nmap\nS.#\n..L\n\nroute S L S\n\nwall bar 3\n.##\n"

fn mistake_in(text: Str) -> Text {
  _ = parse(text) catch e { return "{e.line else 0}: {e.message}" }
  "none"
}

test "a puzzle's map, route and stock are read" {
  puzzle = parse(sample)
  start = Waypoint { mark: 'S', cell: Cell { x: 0, y: 0 } }
  poses = poses_of([Cell { x: 0, y: 0 }, Cell { x: 1, y: 0 }])
  expect puzzle.grid == Grid { width: 3, rows: [[true, true, false], [true, true, true]] }
  expect puzzle.route == [start, Waypoint { mark: 'L', cell: Cell { x: 2, y: 1 } }, start]
  expect puzzle.stock == [Shape { name: "bar", count: 3, poses }]
}

test "line endings, trailing spaces and the order of sections don't matter" {
  expect parse(sample.replace("\n", " \r\n")) == parse(sample)
  expect parse("wall bar 3\n##\n\n\nroute S L S\n\nmap\nS.#\n..L") == parse(sample)
}

test "a mark needn't be ASCII" {
  expect parse("map\nα.Ω\n...\n\nroute α Ω").route[1].cell == Cell { x: 2, y: 0 }
}

test "each mistake in a map is named" {
  expect mistake_in("") == "0: there's no map"
  expect mistake_in("S.L") == "1: expected `map`, `route MARK MARK...` or `wall NAME COUNT`"
  expect mistake_in("map") == "1: the map has no rows"
  expect mistake_in("map\nSL\n\nmap") == "4: there's already a map"
  expect mistake_in("map\nS.L\n..") == "3: this row is 2 wide, and the first is 3"
  expect mistake_in("map\nSxL") == "2: 'x' can't be used on a map"
  expect mistake_in("map\nS L") == "2: ' ' can't be used on a map"
  expect mistake_in("map\nS.S") == "2: S is on the map twice"
}

test "each mistake in a route is named" {
  map = "map\nS.L\n\n"
  expect mistake_in(map) == "0: there's no route"
  expect mistake_in("{map}route S") == "4: a route needs at least two waypoints"
  expect mistake_in("{map}route SL") == "4: SL is more than one mark"
  expect mistake_in("{map}route S X") == "4: X isn't on the map"
  expect mistake_in("{map}route S S") == "4: L is on the map, but not on the route"
  expect mistake_in("{map}route S L\nwall a 1") == "5: expected a blank line after the route"
  expect mistake_in("{map}route S L\n\nroute L S") == "6: there's already a route"
}

test "each mistake in the stock is named" {
  expect mistake_in("wall a -1\n#") == "1: a count can't be negative"
  expect mistake_in("wall a 9223372036854775808\n#") == "1: 9223372036854775808 isn't a count"
  expect mistake_in("wall a 1\n..") == "1: the wall a has no squares"
  expect mistake_in("wall a 1\n #") == "2: draw a wall with # and . only"
  expect mistake_in("wall \u{1b} 1\n#") == "1: a name can't have control characters"
  expect mistake_in("wall a 1\n#\n\nwall a 1\n##") == "4: there's already a wall named a"
}

test "a damaged file is read or refused, without a panic" (position: u8, byte: u8?) {
  var bytes = copy sample.bytes
  at = Int(position) % bytes.size
  if byte is some(other) { bytes[at] = other } else { bytes.truncate(at) }
  puzzle = parse(bytes.utf8_lossy()) catch _ { return }
  expect puzzle.route.size >= 2 and puzzle.route.all(stop => puzzle.grid.is_open(stop.cell))
}
