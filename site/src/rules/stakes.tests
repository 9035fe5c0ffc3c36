import ./file_fixtures { headings, problems_in, staked_at }
import ./fixtures { corners_at }
import ./plot_file { read_survey }

test "two opposite corners or all four give the plot's area, in any order" {
  corners = each(
    "0,0 200,100",
    "200,0 0,100",
    "0,0 200,100 0,100 200,0",
    "0,0 200,0 0,100 200,100",
    "0,0 100,0 200,0 200,100 0,100 0,0",
  )
  bounds = read_survey("Lot", staked_at(corners)).plot.bounds
  expect bounds == Rectangle { west: 0, south: 0, east: 2000, north: 1000 }
  expect bounds.area() == 20_000 * foot * foot
}

test "other corners give their own area, and not that of the box around them" {
  (corners, square_feet) = each(
    ("100,0 200,100 100,200 0,100", 20_000),              // A square that's turned
    ("0,0 200,0 0,200", 20_000),                          // A triangle
    ("0,0 200,0 150,100 50,100", 15_000),                 // A trapezoid
    ("0,0 200,0 200,100 100,100 100,200 0,200", 30_000),  // An L
    ("0,0 200,0 200,200 100,100 0,200", 30_000),          // A square with a notch
  )
  places = corners.words().list()
  plot = read_survey("Lot", staked_at(each(places, places.reversed()).join(" "))).plot
  expect plot.twice_area() == 2 * square_feet * foot * foot and not plot.is_estimated
}

test "a corner that repeats the one before, or a last that repeats the first, is ignored" {
  corners = each(
    "100,0 200,100 100,200 0,100 100,0",
    "100,0 100,0 200,100 100,200 100,200 100,200 0,100 100,0 100,0",
  )
  expect read_survey("Lot", staked_at(corners)).plot.outline()
    == :polygon(corners_at("100,0 200,100 100,200 0,100"))
}

test "corners with no area are refused" {
  corners =
    each("0,0", "0,50 200,50", "0,0 50,50 100,100", "0,0 100,100 50,50 70,70", "9,9 9,9 9,9")
  expect problems_in(staked_at(corners)) == [no_area]
}

test "a boundary that crosses or touches itself is refused, with the lines of two sides that meet" {
  (corners, lines) = each(
    ("100,0 100,200 200,100 0,100", [2, 3, 4, 5]),
    ("100,0 100,0 200,100 0,100 100,200 100,0", [4, 5, 6, 2]),
    ("0,0 200,0 200,200 100,0 0,190", [2, 3, 4, 5]),
    ("0,0 200,0 100,90 200,200 0,190 100,90", [3, 4, 6, 7]),
  )
  expect problems_in(staked_at(corners)) == [
    "The boundary crosses or touches itself: the side from line {lines[0]} to line {lines[1]} "
      + "meets the side from line {lines[2]} to line {lines[3]}.",
  ]
}

test "a boundary can have 200 corners, not counting repeats, and a rectangle any number of stakes" {
  south = List.filled_by(199, n => "{n},0").join(" ")
  expect problems_in(staked_at("{south} 100,200 100,200 0,0")) == []
  expect problems_in(staked_at("{south} 199,0 100,200"))
    == ["It has 201 corners, and a boundary can have 200."]
  expect problems_in(staked_at("0,100 200,0 {south} 200,100")) == []
}

test "with no corners, the plot reaches five feet past its trees" {
  survey = read_survey("Lot", headings + "1,Ash,10,2000,12,good,")
  expect survey.plot.bounds == Rectangle { west: 50, south: 19_950, east: 150, north: 20_000 }
}
