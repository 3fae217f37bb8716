import math { pi }

expect Avenue.toward(4, 10).fraction().name() == "2/5"
expect Avenue.toward(-9, 6) == Avenue { east: -3, north: 2 }
expect Avenue.toward(0, -7).fraction().name() == "0/1"
expect Avenue.toward(7, 0).fraction().name() == "1/0"

expect Avenue.toward(2, 5).fraction().in_words() == "2 rows across for every 5 along"
expect Avenue.toward(-1, 3).fraction().in_words() == "1 row across for every 3 along"
expect Avenue.toward(0, 1).fraction().in_words() == "Straight along the rows"
expect Avenue.toward(1, 0).fraction().in_words() == "Straight across the rows"

expect Avenue.toward(1, 0).heading().is_near(pi / 2.0, 1e-12)
expect Avenue.toward(3, -4).stride() == 5.0

test "the compass goes round clockwise" {
  steps = [(0, 1), (2, 5), (1, 0), (5, -2), (0, -1), (-1, -1), (-1, 0), (-1, 9)]
  expect steps.map(((east, north)) => Avenue.toward(east, north).compass_point()).join(" ")
    == "north north-east east south-east south south-west west north-west"
}

test "an avenue is found again from its name and its heading" (east: i16, north: i16) {
  if east == 0 and north == 0 { return }
  avenue = Avenue.toward(east, north)
  expect avenue.fraction().avenue_near(avenue.heading()) == avenue
}
