// Outlines for the drawings, as SVG paths.
import random

const full_turn = 6.283185307179586

// A crown as it's seen from above, around the origin. The seed keeps each tree's own shape.
pub fn crown_outline(radius: Int, is_spiky: Bool, seed: Int) -> Text {
  var rng = random.new(seed)
  lobes = if is_spiky { 14 + rng.below(4) } else { 8 + rng.below(4) }
  step = full_turn / F64(lobes)
  start = rng.float() * full_turn
  inner = F64(radius) * (if is_spiky { 0.8 } else { 0.88 })

  var path = "M{polar(inner, start)}"
  for lobe in 0..lobes {
    angle = start + F64(lobe) * step
    reach = F64(radius) * ((if is_spiky { 1.0 } else { 1.14 }) + 0.12 * rng.float())
    (tip, dip) =
      (polar(reach, angle + step * (0.35 + 0.3 * rng.float())), polar(inner, angle + step))
    path.add(if is_spiky { "L{tip} {dip}" } else { "Q{tip} {dip}" })
  }

  path + "Z"
}

fn polar(distance: F64, angle: F64) -> Text {
  "{(distance * angle.cos()).to_fixed(1)},{(distance * angle.sin()).to_fixed(1)}"
}

// A conifer's crown as it's seen from the side, reaching 100 each way from the origin.
pub fn conifer_outline() -> Text {
  tiers = [(36, -48), (18, -52), (60, 0), (32, -6), (82, 50), (46, 42), (100, 100)]
  right = tiers.map(((x, y)) => "{x},{y}")
  left = tiers.reversed().map(((x, y)) => "{-x},{y}")
  "M0,-100L{right.join(" ")} 0,86 {left.join(" ")}Z"
}
