import ./angles { Direction }

fn yard() -> Sketch {
  sketch.parse("glare: 30\n60 |%%      |\n30 |        |\n 0 |#   *  #|\n    0°  180 360", "")
}

fn track_of(points: [(Int, Int)]) -> Track {
  points.map(((bearing, altitude)) => some(Direction {
    bearing: bearing * degree,
    altitude: altitude * degree,
  }))
}

test "a track crosses the edge, in capitals where it's clear and small letters where it's hidden" {
  var album = Album()
  album.add(yard().mask, 0, "Vega", track_of([(270, -5), (270, 5), (315, 5), (0, 35), (45, 65)]))
  expect album.pictures[0].draw(yard()) == """
    60 |%v      |
    30 |V  :::  |
     0 |#  :*:Vv|
       +--------+
        0°  180 360

    """
}

test "a star that's never up isn't drawn" {
  var album = Album()
  album.add(yard().mask, 0, "Canopus", track_of([(180, -1)]) + [none])
  expect album == Album()
}

test "a track that would cover another goes on another picture" {
  var album = Album()
  for star, bearing in [90, 90, 135] {
    album.add(yard().mask, star, "Mira", track_of([(bearing, 5)]))
  }

  expect album.pictures.map(picture => picture.legend) == [[('M', 0), ('I', 2)], [('M', 1)]]
}

test "a picture that runs out of letters is followed by another" {
  wide = sketch.parse("45 |{" ".repeat(36)}|\n 0 |{" ".repeat(36)}|\n    0 20", "")
  var album = Album()
  for star in 0..27 { album.add(wide.mask, star, "61", track_of([(star * 10, 5)])) }
  expect album.pictures.map(picture => picture.legend.size) == [26, 1]
}

type Column = Int where 0 <= it < 8
type Row = Int where 0 <= it < 3

test "every cell of every track can be read from its picture" (paths: List<List<(Column, Row)>>) {
  spot = yard()
  var album = Album()
  for star, path in paths {
    album.add(
      spot.mask,
      star,
      "Star",
      track_of(path.map(((column, row)) => (column * 45, row * 30))),
    )
  }

  var read_back = List.filled(paths.size, Set<(Int, Int)>())
  for picture in album.pictures {
    drawn = picture.draw(spot)
    lines = drawn.upper_ascii().lines().map(line => Text(line))
    for (letter, star) in picture.legend {
      for row in 0..3 {
        for column in 0..8 {
          if lines[2 - row][4 + column] == letter { read_back[star].add((column, row)) }
        }
      }
    }
  }

  expect read_back
    == paths.map(path => Set.of(path.map(((column, row)) => (Int(column), Int(row)))))
}
