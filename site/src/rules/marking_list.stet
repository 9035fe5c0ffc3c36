// The trees that get a mark of paint, in the order of the plot's own file.
import csv
import fields
import ./stand { Mark, Stand }
import ./timber { Cords, Volume, volume_of }
import ./plot { Tree }

pub type Tenths = Decimal(1)

pub data Entry {
  tag: Text,
  mark: Text,
  species: Text,
  quality: Text,
  dbh: Tenths,
  x: Tenths,
  y: Tenths,
  board_feet: Int,
  cords: Cords,
}

pub Entry is fields.Fields
Entry is csv.Csv

pub fn marking_list(stand: Stand) -> List<Entry> {
  // The crew is sent to no tree but those that she marked, and misses none of them.
  claim every entry in result {
    any index, tree in stand.plot.trees {
      stand.marks.get(index) is some(mark) and mark != :leave and entry.is_for(tree, mark)
    }
  }

  claim every index, tree in stand.plot.trees {
    if stand.marks.get(index) is some(mark) and mark != :leave {
      any entry in result { entry.is_for(tree, mark) }
    }
  }

  entries(stand, :cut) + entries(stand, :favored)
}

spec fn Entry.is_for(self, tree: Tree, mark: Mark) -> Bool {
  @tag == tree.tag
    and @mark == mark.label
    and @species == tree.species
    and @dbh.units == tree.diameter
    and @x.units == tree.position.x
    and @y.units == tree.position.y
}

fn entries(stand: Stand, mark: Mark) -> List<Entry> {
  claim every entry in result {
    any index, tree in stand.plot.trees {
      stand.marks.get(index) == mark and entry.is_for(tree, mark)
    }
  }

  claim every index, tree in stand.plot.trees {
    if stand.marks.get(index) == mark {
      any entry in result { entry.is_for(tree, mark) }
    }
  }

  var found = List<Entry>()
  for index, tree in stand.plot.trees {
    if stand.marks.get(index) != mark { continue }
    volume = if mark == :cut { volume_of(tree) } else { Volume {} }
    found.push(Entry {
      tag: tree.tag,
      mark: mark.label,
      species: tree.species,
      quality: tree.quality.label,
      dbh: Tenths.units(tree.diameter),
      x: Tenths.units(tree.position.x),
      y: Tenths.units(tree.position.y),
      board_feet: volume.board_feet,
      cords: volume.cords,
    })
  }

  found
}

pub fn marking_list_csv(stand: Stand) -> Text {
  var out = csv.Writer.for_people(',')
  out.write_header<Entry>()
  for entry in marking_list(stand) {
    out.write_record(entry) catch _ { panic("an entry has a cell for each column") }
  }

  out.take_text()
}
