const style_sheet: [u8] = embed "../../style.css"

fn foliage_of(class: Str) -> List<F64> {
  rule =
    style_sheet.utf8_lossy().cut_text(".{class} \{ --foliage: #").1 else panic("it has a color")
  [0, 2, 4].map(at => F64(rule[at..at + 2].parse_digits(16) else panic("the color is in hex")))
}

// This weighs red, green and blue roughly as the eye does. The greens that looked alike were 67 to
// 101 apart.
fn difference(one: [F64], other: [F64]) -> F64 {
  [(0, 3.0), (1, 4.0), (2, 2.0)]
    .sum(((at, weight)) => weight * (one[at] - other[at]).powi(2))
    .sqrt()
}

test "no two species look alike, or like a tree over the line" {
  colors = List.filled_by(broadleaf_colors + conifer_colors, n => foliage_of("species-{n}"))
    + [foliage_of("over-line")]
  for at, color in colors {
    for other in colors[..at] { expect difference(color, other) > 110.0 }
  }
}
