// Small files for the tests of reading one.
import ./plot_file { read_survey }

pub const headings = "tag,species,x,y,dbh,quality,habitat\n"

pub fn problems_in(text: Str) -> List<Text> {
  _ = read_survey("Lot", text) catch e { return e.problems }
  []
}

// The file has a corner at each of these places, from line 2 on, and then one tree.
pub fn staked_at(corners: Str) -> Text {
  rows = corners.words().list().map(place => ",corner,{place},,,\n")
  headings + rows.join("") + "1,Ash,100,50,12,good,"
}
