// The plot as it's seen from above. SVG's y runs down the screen, so each y here is negated.
import ../rules/exposure { wind_risk }
import ../rules/geometry { Point, foot }
import ../rules/plot { Footing, Plot, Tree }
import ../rules/stand { Mark }
import ../rules/timber { is_conifer }
import ../session
import ./colors { Lens, band_for, species_color }
import ./shapes { crown_outline }
import ./words

// The part of the ground that's drawn, which is the plot, every crown and a margin. Labels and
// marks are drawn in multiples of `unit`, so that they're the same size on any plot.
pub type Frame { left: F64, top: F64, width: F64, height: F64, unit: F64 }

pub fn frame_around(plot: Plot) -> Frame {
  var west = Int(plot.bounds.west), east = Int(plot.bounds.east)
  var south = Int(plot.bounds.south), north = Int(plot.bounds.north)
  for tree in plot.trees {
    // A crown's outline sticks out a little past its radius.
    reach = tree.crown_radius * 9 / 8
    west = min(west, tree.position.x - reach)
    east = max(east, tree.position.x + reach)
    south = min(south, tree.position.y - reach)
    north = max(north, tree.position.y + reach)
  }

  unit = F64(max(east - west, (north - south) * 4 / 3)) / 700.0
  margin = 20.0 * unit
  Frame {
    left: F64(west) - margin,
    top: F64(-north) - margin,
    width: F64(east - west) + 2.0 * margin,
    height: F64(north - south) + 2.5 * margin,
    unit,
  }
}

// How far across and down the picture a point is, from 0 to 1.
pub fn Frame.share_at(self, point: Point) -> (F64, F64) {
  ((F64(point.x) - @left) / @width, (F64(-point.y) - @top) / @height)
}

// A plan that `is_live` shows the tree that's being judged, and lets the forester pick another.
pub view Plan(lens: Lens, is_live: Bool = false) {
  live outline = "M{session.stand.plot.boundary().map(it => "{it.x},{-it.y}").join("L")}Z"
  live trees = session.stand.plot.trees
  live frame = frame_around(session.stand.plot)
  live shortest_first = List.filled_by(@trees.size, it => it).sorted_by(it => @trees[it].height)

  <svg
    class="plan"
    class.live={is_live}
    role="img"
    aria-label="Plan of the plot"
    viewBox="{@frame.left} {@frame.top} {@frame.width} {@frame.height}"
  >
    <Ground outline={@outline}/>
    for index in @shortest_first {
      tree = @trees.get(index) else continue
      <Crown index={index} tree={tree} lens={lens}/>
    }
    if not session.stand.plot.is_estimated {
      <path class="boundary-halo" d={@outline}/>
      <path class="boundary" d={@outline}/>
    }
    if is_live and session.gap is some(gap) {
      <circle class="gap" cx={gap.center.x} cy={-gap.center.y} r={gap.radius}/>
    }
    for index, tree in @trees key index { <Stem index={index} tree={tree} unit={@frame.unit}/> }
    if is_live { <Spotlight unit={@frame.unit}/> }
    <Scale frame={@frame}/>
  </svg>
}

view Ground(outline: Str) {
  live streams =
    session.stand.plot.streams.map(it => "M{it.from.x},{-it.from.y}L{it.to.x},{-it.to.y}").join("")

  <clipPath id="plot-ground"><path d={outline}/></clipPath>
  <path class="ground" d={outline}/>
  <g clip-path="url(#plot-ground)">
    <path class="buffer" d={@streams} stroke-width={2 * session.stand.limits.buffer_feet * foot}/>
    <path class="stream" d={@streams} stroke-width={4 * foot}/>
  </g>
}

fn crown_color(index: Int, tree: Tree, lens: Lens) -> Int {
  match lens {
    :species => species_color(tree.species)
    :quality => Int(tree.quality)
    :light => Int(band_for(session.conditions[index].light))
    :wind => Int(wind_risk(tree, session.conditions[index].sides_open))
  }
}

view Crown(index: Int, tree: Tree, lens: Lens) {
  live outline = crown_outline(tree.crown_radius, is_conifer(tree.species), index)

  <g transform="translate({tree.position.x} {-tree.position.y})">
    <path
      class="crown {lens.name}-{crown_color(index, tree, lens)}"
      class.felled={session.stand.is_cut(index)}
      class.over-line={session.stand.is_over_line(index)}
      role="presentation"
      data-index={index}
      on.click={session.pick(index)}
      d={@outline}
    >
      <title>{words.tree_name(tree)}</title>
    </path>
  </g>
}

// The stems are drawn over all the crowns, so that an overtopped tree can still be picked.
view Stem(index: Int, tree: Tree, unit: F64) {
  // On a large plot the marks shrink, or they'd hide the crowns.
  live scale = min(unit, F64(tree.crown_radius) / 12.0)

  <g
    class="stem"
    role="presentation"
    data-index={index}
    transform={at_stem(tree, @scale)}
    on.click={session.pick(index)}
  >
    <title>{words.tree_name(tree)}</title>
    <circle r="9" fill="transparent"/>
    <Paint
      mark={session.stand.marks.get(index)}
      is_habitat={tree.is_habitat}
      footing={session.stand.footings[index]}
    />
    if session.stand.is_cut(index) { <text class="tag" y="17">{tree.tag}</text> }
  </g>
}

// The sign on a stem. Each has a shape of its own as well as a color.
pub view Paint(mark: Mark?, is_habitat: Bool = false, footing: Footing = :inside) {
  <g class="paint">
    if footing == :on_line {
      <path class="line-tree" d="M-11,0L-5.5,-9.5H5.5L11,0L5.5,9.5H-5.5Z"/>
    }
    if footing == :over_line { <path class="adjoining" d="M0,-10L8.7,5H-8.7Z"/> }
    if is_habitat { <path class="habitat" d="M0,-9L9,0L0,9L-9,0Z"/> }
    match mark {
      some(:cut) => <path class="cut" d="M-4.5,-4.5L4.5,4.5M-4.5,4.5L4.5,-4.5"/>
      some(:leave) => <rect class="leave" x="-4" y="-4" width="8" height="8"/>
      some(:favored) => <circle class="favored" r="6"/>
      none => <circle class="unmarked" r="1.8"/>
    }
  </g>
}

// Rings the tree that's being judged, and the good neighbor that it crowds.
view Spotlight(unit: F64) {
  live ringed = [session.crowded, session.current].filter_map(index => index)

  for index in @ringed {
    tree = session.stand.plot.trees.get(index) else continue
    radius = F64(tree.crown_radius) / unit + 2.0
    <g class="ring" class.current={session.current == index} transform={at_stem(tree, unit)}>
      <circle class="halo" r={radius}/>
      <circle r={radius}/>
    </g>
  }

  // The tags go over both rings, since those usually overlap.
  for index in @ringed {
    tree = session.stand.plot.trees.get(index) else continue
    <text
      class="ring-tag"
      class.current={session.current == index}
      y="-9"
      transform={at_stem(tree, unit)}
    >
      {tree.tag}
    </text>
  }
}

fn at_stem(tree: Tree, scale: F64) -> Text {
  "translate({tree.position.x} {-tree.position.y}) scale({scale})"
}

view Scale(frame: Frame) {
  live feet =
    [500, 200, 100, 50, 20, 10, 5].first_where(it => F64(it * foot) <= 200.0 * frame.unit) else 1
  live length = F64(@feet * foot) / frame.unit

  <g
    class="scale"
    transform="translate({frame.left} {frame.top + frame.height}) scale({frame.unit})"
  >
    <path d="M20,-13v5h{@length}v-5"/>
    <text x={@length + 28.0} y="-6">"{@feet} ft · north is up"</text>
  </g>
}
