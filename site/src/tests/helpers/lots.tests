// Plots with a real boundary, as the files that a forester would load.
import test_tabs { BrowserTab, open_tab }
import ./page { preview }

pub const diamond = "100,0 200,100 100,200 0,100"
pub const strip = "0,10 10,0 110,100 100,110"

// The limits are a density, a gap and a buffer.
pub fn lot(corners: Str, rows: [Text], limits: Str = "0,200,25") -> Text {
  headings = "tag,species,x,y,dbh,quality,habitat,height,crown_radius,mark,min_density,max_gap_feet,buffer_feet"
  stakes = corners.words().list().map(place => Text(",corner,{place},,,,,,,{limits}"))
  ([Text(headings)][..] + stakes + rows).join("\n")
}

pub fn stem(
  tag: Str,
  place: Str,
  inches: Str = "14",
  quality: Str = "fair",
  species: Str = "Oak",
  radius: Int = 12,
  habitat: Str = "",
  mark: Str = "",
) -> Text {
  "{tag},{species},{place},{inches},{quality},{habitat},80,{radius},{mark},,,"
}

pub fn preview_lot(text: Str, browser: Str = "field") -> BrowserTab {
  tab = open_tab("/", browser: browser)
  preview(tab, "Lot.csv", text)
  tab
}

pub fn open_lot(text: Str, browser: Str = "field") -> BrowserTab {
  tab = preview_lot(text, browser: browser)
  tab.click("Load")
  tab
}
