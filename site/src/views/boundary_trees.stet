// Tells the logger which trees aren't the owner's alone.
import ../rules/plot { Plot }
import ./words

pub view BoundaryTrees(plot: Plot) {
  live on_line = plot.trees_with(:on_line)
  live over_line = plot.trees_with(:over_line)

  if not @on_line.is_empty() {
    <p class="on-line-tags">
      <b>"Line trees"</b> ", which belong to both owners and can't be cut: {words.tags(@on_line)}."
    </p>
  }
  if not @over_line.is_empty() {
    <p class="over-line-tags">
      <b>"Trees over the line"</b>
      ", which are the adjoining owner's, can't be cut and aren't counted: {words.tags(@over_line)}."
    </p>
  }
}
