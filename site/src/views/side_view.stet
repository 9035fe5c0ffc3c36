// The current tree among its neighbors, seen from the ground with the one that it crowds on its
// right. Widths are stretched to fill the picture, so only the heights compare with each other.
import ../rules/geometry { foot }
import ../rules/plot { Tree }
import ../rules/timber { is_conifer }
import ../session
import ./colors { species_color }
import ./shapes { conifer_outline, crown_outline }

const half_width = 220.0
const tallest_pixels = 122.0

// The scales are in pixels to the tenth of a foot, and `bearing` is the direction to the right.
data Camera { subject: Tree, bearing: F64, across: F64, up: F64 }

fn aim(subject: Tree, crowded: Tree?, neighbors: [Tree]) -> Camera {
  toward = crowded?.position else subject.position
  tallest = max(neighbors.map(tree => Int(tree.height)).max() else 0, subject.height)
  Camera {
    subject,
    bearing: F64(toward.y - subject.position.y).atan2(F64(toward.x - subject.position.x)),
    across: half_width / F64(subject.crown_radius + 42 * foot),
    up: tallest_pixels / F64(tallest),
  }
}

fn Camera.x_of(self, tree: Tree) -> F64 {
  east = F64(tree.position.x - @subject.position.x)
  north = F64(tree.position.y - @subject.position.y)
  (east * @bearing.cos() + north * @bearing.sin()) * @across
}

type Part = subject | crowded | bystander

pub view SideView(index: Int, tree: Tree) {
  live trees = session.stand.plot.trees
  live neighbors = session.effects.map(effect => effect.index)
  live camera = aim(tree, session.crowded.map(it => @trees[it]), @neighbors.map(it => @trees[it]))

  <svg
    class="side-view"
    role="img"
    aria-label="The tree among its neighbors"
    viewBox="{-half_width} -132 {2.0 * half_width} 152"
  >
    for neighbor in @neighbors {
      if session.crowded != neighbor {
        <Figure index={neighbor} part={:bystander} camera={@camera}/>
      }
    }
    <rect class="soil" x={-half_width} width={2.0 * half_width} height="20"/>
    <Figure index={index} part={:subject} camera={@camera}/>
    if session.crowded is some(crowded) {
      <Figure index={crowded} part={:crowded} camera={@camera}/>
    }
  </svg>
}

view Figure(index: Int, part: Part, camera: Camera) {
  tree = session.stand.plot.trees.get(index) else return
  height = F64(tree.height) * camera.up
  spread = F64(tree.crown_radius) * camera.across
  butt = max(1.0, F64(tree.diameter) / 20.0 * camera.across)
  has_needles = is_conifer(tree.species)
  half_depth = height * (if has_needles { 0.34 } else { 0.26 })

  <g
    class="figure-{part.name} species-{species_color(tree.species)}"
    class.over-line={session.stand.is_over_line(index)}
    class.felled={session.stand.is_cut(index)}
    transform="translate({camera.x_of(tree).to_fixed(0)})"
  >
    <path class="trunk" d="M{-butt},0L{-butt / 2.0},{half_depth - height}h{butt}L{butt},0Z"/>
    <path
      class="foliage"
      d={if has_needles { conifer_outline() } else { crown_outline(100, false, index) }}
      transform="translate(0 {half_depth - height}) scale({spread / 100.0} {half_depth / 100.0})"
    />
    if part != :bystander { <text y="14.5">{tree.tag}</text> }
  </g>
}
