// These read whole files, so they test rows.stet too. Those of the corners are in stakes.tests.
import unicode
import ./file_fixtures { headings, problems_in, staked_at }
import ./fixtures { at }
import ./geometry { Rectangle }

test "a file has trees, corners and streams, however it's capitalized and separated" {
  rows = """
    Tag, Species ,X,Y,DBH,Quality,Habitat,Mark
    ,Corner,-50,-50,,,,
    ,corner,50,60,,,,
    a,stream,0,0,,,,
    b,stream,9,9,,,,
    A,stream,0,20,,,,
    b,stream,9,30,,,,
    ,,,,,,,
    7,RED OAK,-10.26,20,12,Good,Yes,favored
    """
  survey = read_survey("Lot", rows.replace(",", each(",", "\t", ";")))
  expect survey.plot.bounds == Rectangle { west: -500, south: -500, east: 500, north: 600 }
  expect survey.plot.streams.map(it => (it.from, it.to))
    == [(at(0, 0), at(0, 20)), (at(9, 9), at(9, 30))]
  oak = survey.plot.trees[0]
  expect oak.species == "Red oak" and oak.is_habitat and oak.position == Point { x: -103, y: 200 }
  expect oak.diameter == 120 and oak.height == 670 and oak.crown_radius == 102
  expect survey.marks.get(0) == Mark.favored
}

test "a species is one species however its accented letters are capitalized" {
  rows = "1,ÉRABLE ARGENTÉ,1,1,12,good,\n2,érable argenté,2,2,12,good,"
  species = read_survey("Lot", headings + rows).plot.trees.map(tree => tree.species)
  expect species == ["Érable argenté", "Érable argenté"]
}

test "names that look the same are the same stream, species or tag" {
  banks = "Étang,stream,0,0,,,\nÉtang,stream,0,10,,,\nétang,stream,0,90,,,\nétang,stream,0,100,,,\n"
  rows = "1,White pine,5,50,10,good,\n2,White\u{a0}pine,9,50,10,good,\n"
  plot = read_survey("Lot", headings + banks + rows).plot
  expect plot.is_in_buffer(plot.trees[0], 25)
  expect plot.trees[1].species == "White pine"
  expect problems_in(headings + rows + "1\u{a0},Ash,1,1,12,good,")
    == ["Line 4: tag 1 is used twice."]
}

type Typing = plain | capitals | separate_accents | padded | no_break_spaces | doubled_spaces

fn typed(text: Str, typing: Typing) -> Text {
  match typing {
    :plain => text
    :capitals => unicode.upper(text)
    :separate_accents => unicode.nfd(text)
    :padded => "\u{a0}{text}\u{3000} "
    :no_break_spaces => text.replace(" ", "\u{a0}")
    :doubled_spaces => text.replace(" ", "  ")
  }
}

test "a file is the same plot however each of its cells is typed" (typings: List<Typing>) {
  if typings.is_empty() { return }
  rows = """
    tag,species,x,y,dbh,quality,habitat,mark
    Ruisseau doré,stream,0,0,,,,
    Ruisseau doré,stream,0,9,,,,
    Ruisseau doré,stream,7,9,,,,
    É 1,Érable argenté,1,1,12,good,yes,favored
    É 2,White pine,2,2,10,fair,,cut
    """
  var retyped = "", count = 0
  for line in rows.lines() {
    var cells = List<Text>()
    for text in line.split(',') {
      cells.push(typed(text, typings[count % typings.size]))
      count += 1
    }

    retyped.add(cells.join(",") + "\n")
  }

  expect read_survey("Lot", retyped) == read_survey("Lot", rows)
}

fn is_read_as_habitat(word: Str) -> Bool {
  read_survey("Lot", headings + "1,Ash,10,10,12,good,{word}").plot.trees[0].is_habitat
}

test "each way of writing yes makes a habitat tree, and each way of writing no doesn't" {
  for word in ["yes", "y", "x", "true", "1", "YES", "Y", "X", "TRUE", " x "] {
    expect is_read_as_habitat(word)
  }

  for word in ["no", "n", "", "false", "0", "No", "N", "FALSE", " "] {
    expect not is_read_as_habitat(word)
  }
}

test "a habitat cell that's unclear, or has slipped a column, is never taken for a no" {
  word = each("den", "?", "2", "t", "yes?", "✓", "-", ",yes")
  expect is_read_as_habitat(word) fails Unreadable { .. }
}

test "every bad row is reported, with its line" {
  rows = "1,Ash,1,1,12,good,\n1,Ash,2,2,12,good,\n2,Ash,1e99,2,12,good,\n3,Ash,3,3,,good,\n"
  expect problems_in(headings + rows + "4,Ash,3,3,9,fine,\n5,Ash,3,3,9,fair,den") == [
    "Line 3: tag 1 is used twice.",
    "Line 4: x must be a number from -2000 to 2000.",
    "Line 5: dbh must be a number from 1 to 120.",
    "Line 6: quality must be good, fair or poor.",
    "Line 7: habitat must be yes, no or blank.",
  ]
}

test "a misspelled mark, height or crown isn't taken for a blank, and nor is a tag optional" {
  rows = """
    tag,species,x,y,dbh,quality,habitat,height,crown_radius,mark
    1,Ash,1,1,12,good,,,,favor
    2,Ash,1,1,12,good,,60 ft,,
    3,Ash,1,1,12,good,,,0,
    ,Ash,1,1,12,good,,,,
    """
  expect problems_in(rows) == [
    "Line 2: mark must be cut, leave, favored or blank.",
    "Line 3: height must be a number from 5 to 350.",
    "Line 4: crown_radius must be a number from 1 to 75.",
    "Line 5: a tree needs a tag and a species.",
  ]
}

const saved_headings =
  "tag,species,x,y,dbh,quality,habitat,mark,mark_order,min_density,max_gap_feet,buffer_feet\n"

test "marks are given in their own order, and those with no number come last" {
  rows = """
    1,Ash,1,1,12,good,,cut,,,,
    2,Ash,2,1,12,good,,leave,10,70,40,50
    3,Ash,3,1,12,good,,cut,9,70,40,50
    4,Ash,4,1,12,good,,cut,,,,
    """
  survey = read_survey("Lot", saved_headings + rows)
  expect survey.marks.keys() == [2, 1, 0, 3]
  expect survey.limits == Limits { min_density: 70, max_gap_feet: 40, buffer_feet: 50 }
}

test "limits that are incomplete, out of range or at odds are refused" {
  rows = """
    1,Ash,1,1,12,good,,,,70,40,50
    2,Ash,2,1,12,good,,,,70,40,
    3,Ash,3,1,12,good,,,,70,4,50
    4,Ash,4,1,12,good,,,,70,40,25
    5,Ash,5,1,12,good,,cut,first,,,
    """
  unfit = "min_density, max_gap_feet, buffer_feet, min_canopy_inches must all be whole numbers "
    + "that the Limits form accepts"
  expect problems_in(saved_headings + rows) == [
    "Line 3: {unfit}.",
    "Line 4: {unfit}.",
    "Line 5: its limits aren't the same as an earlier row's.",
    "Line 6: mark_order must be a whole number or blank.",
  ]
}

test "a file with just the three older limits has a canopy diameter of 5, whatever hers is" {
  hers = Limits { min_canopy_inches: 9 }
  survey = read_survey("Lot", saved_headings + "1,Ash,1,1,12,good,,,,70,40,50")
  expect survey.work(hers).limits.min_canopy_inches == 5
  expect read_survey("Lot", headings + "1,Ash,1,1,12,good,").work(hers).limits == hers
}

test "a canopy diameter that's out of range, or comes without the other limits, is refused" {
  ash = saved_headings.replace("\n", ",min_canopy_inches\n") + "1,Ash,1,1,12,good,,,,"
  expect read_survey("Lot", ash + "70,40,50,12").limits?.min_canopy_inches == 12
  expect problems_in(ash + each("70,40,50,0", "70,40,50,13", "70,40,50,2.5", ",,,5")).size == 1
}

// The heading is each column's in turn, with a letter of it replaced or one added at its end.
test "each column is either read or reported as unused" (letter: u8, place: u8) {
  var heading: Text = each(
    "height",
    "crown_radius",
    "mark",
    "mark_order",
    "min_density",
    "max_gap_feet",
    "buffer_feet",
    "min_canopy_inches",
  )
  at = Int(place) % (heading.size + 1)
  slip = " _stxyz"[Int(letter) % 7]
  heading = "{heading[..at]}{Char(slip)}{heading[min(at + 1, heading.size)..]}".trim()

  // No column accepts this cell, so one that's read gets the file refused.
  text = "{heading},mark,{headings}?,cut,1,Ash,1,1,12,good,"
  if problems_in(text).is_empty() { expect read_survey("Lot", text).unused_columns == [heading] }
}

test "a stream keeps every bend" {
  rows = "1,Ash,1,1,12,good,\na,stream,0,0,,,\na,stream,0,9,,,\na,stream,7,9,,,\na,stream,7,20,,,"
  expect read_survey("Lot", headings + rows).plot.streams.map(it => (it.from, it.to))
    == [(at(0, 0), at(0, 9)), (at(0, 9), at(7, 9)), (at(7, 9), at(7, 20))]
}

test "a file that makes no plot is refused" {
  ash = headings + "1,Ash,10,10,12,good,\n"
  expect problems_in(headings) == ["There are no trees in it."]
  expect problems_in("tag,species,x,y,quality")
    == ["The first row needs these headings: dbh, habitat."]
  expect problems_in(ash + ",corner,0,0,,,\n,corner,5,5,,,")
    == ["There's no tree on the plot. They're all beyond its boundary."]
  expect problems_in(ash + "a,stream,0,0,,,")
    == ["A stream needs two or more rows with the same tag."]
  expect problems_in(ash + "\"2,Ash").size == 1 and problems_in("").size == 1
}

test "a plot can have a thousand trees, and no more" {
  rows = List.filled_by(1001, tag => "{tag},Ash,{tag},0,12,good,\n")
  expect problems_in(headings + rows[1..].join("")) == []
  expect problems_in(headings + rows.join("")).size == 1
}

test "the trees over the line count toward the thousand" {
  rows = List.filled_by(1000, tag => "B{tag},Ash,210,{tag / 10},12,good,\n")
  expect problems_in(staked_at("0,0 200,100") + "\n" + rows[1..].join("")) == []
  expect problems_in(staked_at("0,0 200,100") + "\n" + rows.join("")).size == 1
}

test "a tree may be 100 feet beyond a side or a corner, and each that's farther is named" {
  lot = staked_at("0,0 500,0 500,99 110,99 110,500 0,500")
  expect problems_in(lot + "\nA,Ash,600,25,14,poor,\nB,Ash,-60,-80,14,poor,\nC,Ash,400,199,9,poor,")
    == []
  expect problems_in(
    lot + "\nA,Ash,600.1,25,14,poor,\nB,Ash,-60,-80.1,14,poor,\nC,Ash,400,199.1,9,poor,"
  )
    == ["A", "B", "C"].map(
      tag => "Tree {tag} is more than 100 feet beyond the boundary. Check its x and y."
    )
}

// A stretch of a hand-typed file. Dittos have this many other rows between them.
type Stretch = tree | blank_line | quoted_note | dittos(between: Few) | blank_row_of_two_lines
type Few = Int where 0 <= it <= 2
type Stretches = List<Stretch> where it.size <= 8

test "each tree that's typed is loaded, or is on the lines of a row that's said to be joined" (
  stretches: Stretches,
  has_long_heading: Bool,
  starts_blank: Bool,
) {
  var lines = List<Text>(), joined = List<(Int, Int)>(), typed = List<Int>()
  if starts_blank { lines.push("") }
  if has_long_heading {
    joined.push((lines.size + 1, lines.size + 2))
    lines.extend([`tag,species,x,y,dbh,quality,habitat,"field`, `notes"`])
  } else {
    lines.push("tag,species,x,y,dbh,quality,habitat,notes")
  }

  for stretch in stretches + [Stretch.tree] {
    first = lines.size + 1
    notes: List<Text> = match stretch {
      :tree => ["sound"]
      :quoted_note => [`"forked, at 9"" up"`]
      :dittos(between) => [Text(`"`)][..] + List.filled(between, Text("sound")) + [Text(`"`)]
      else => []
    }

    // Each tree's tag is the number of its line.
    for note in notes {
      typed.push(lines.size + 1)
      lines.push("{lines.size + 1},Oak,20,20,15,good,,{note}")
    }

    if stretch == :blank_line { lines.push("") }
    if stretch == :blank_row_of_two_lines { lines.extend([`,,,,,,,"`, `"`]) }
    if lines.size > first { joined.push((first, lines.size)) }
  }

  survey = read_survey("Lot", lines.join(each("\n", "\r\n", "\r", "\r\r\n")))
  for line in typed {
    is_loaded = survey.plot.trees.any(tree => tree.tag == "{line}")
    expect is_loaded != survey.joined_rows.any(it => it.first < line <= it.last)
  }

  expect survey.joined_rows.map(it => (it.first, it.last)) == joined
}
