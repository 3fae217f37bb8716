fn Gaze.run(edit self, seconds: Int) {
  for _ in 0..seconds * 20 { @advance(0.05) }
}

test "a turn that ends near an avenue comes to rest on it" {
  var gaze = Gaze(0.0)
  gaze.turn(0.39)
  gaze.run(2)
  expect gaze.mode == :resting and gaze.heading.tan().is_near(0.4, 1e-9)
}

test "a turn that ends between avenues stays there" {
  var gaze = Gaze(0.0)
  gaze.turn(0.1)
  gaze.run(2)
  expect gaze.mode == :resting and gaze.heading.is_near(0.1, 1e-9)
}

test "zooming about a tree keeps it where it was" {
  var gaze = Gaze(0.0)
  gaze.zoom_by(8.0, side: 0.4)
  expect (gaze.aimed().place_of(2, 5)?.side else 0.0).is_near(0.4, 1e-9)
}

test "a view that's held doesn't slip onto an avenue" {
  var gaze = Gaze(0.0)
  gaze.pull(0.0, 0.01, 1.0)
  gaze.run(2)
  expect gaze.heading.tan().is_near(-0.01, 1e-9)
  gaze.let_go(0.0)
  gaze.run(2)
  expect gaze.heading.abs() < 1e-9
}

test "any turns and zooms come to rest, within the limits of zoom" (moves: List<(i8, u8)>) {
  var gaze = Gaze(0.0)
  for (turn, zoom) in moves {
    gaze.turn(F64(turn) / 10.0)
    gaze.zoom_by(F64(zoom) / 16.0, side: 0.3)
    gaze.advance(0.02)
  }

  gaze.run(5)
  expect gaze.mode == :resting and 1.0 <= gaze.zoom <= most_zoom
}

test "she can face any avenue of up to 500 rows each way" (east: i16, north: i16, doublings: u8) {
  if east % 501 == 0 and north % 501 == 0 { return }
  way = Avenue.toward(east % 501, north % 501)
  var gaze = Gaze(0.0)
  gaze.zoom_by(2.0.powi(doublings % 15))
  gaze.face(way)
  gaze.run(5)
  expect gaze.mode == :resting and gaze.aimed().faced()?.avenue == way
}

test "from deep in a wide avenue, she zooms out to find the next" {
  var gaze = Gaze(0.0)
  gaze.zoom_by(most_zoom)
  gaze.face_next(-1.0)
  expect gaze.aimed_zoom == 16.0 and gaze.aimed().faced()?.avenue == Avenue.toward(-1, 23)
}
