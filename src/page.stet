// Sizes the page and places its parts. From the top down, they are the header, the bands that say
// which part of the plan is shown, the trees, and the list of dropped categories that aren't shown.
import markup
import ./band { Band }
import ./changes { Counterparts }
import ./comparison { Comparison }
import ./header { Header, header_height, margin }
import ./layout { Layout }
import ./legend
import ./plan { Plan }
import ./scope { Scope }
import ./typeface { family, font_size }
import ./wording { Captions }

pub type Page {
  pub readonly width: Int,
  header: Header,
  above: List<Band>,
  trees_height: Int,
  below: List<Band>,
}

pub fn Page.new(
  plan: Plan,
  comparison: Comparison,
  layout: Layout,
  counterparts: Counterparts,
) -> Page {
  proved require comparison.scope.is_of(plan) and counterparts.are_of(plan)

  header = Header {
    captions: Captions(plan, comparison),
    entries: legend.entries(plan, comparison.scope, counterparts),
    is_filtered: comparison.scope.is_filtered(),
  }

  above = bands_above(comparison.scope)
  below = bands_below(plan, comparison)
  widest = max(max(header.width(), trees_width(layout)), max(width_of(above), width_of(below)))
  Page { width: widest + 2 * margin, header, above, trees_height: layout.height, below }
}

fn bands_above(scope: Scope) -> List<Band> {
  var bands = List<Band>()
  if scope.is_changed_only { bands.push(Band.notice("changed", wording.changed_heading)) }
  if not scope.paths.is_empty() {
    bands.push(Band.listing("only", wording.paths_heading, :plain, scope.paths))
  }

  bands
}

fn bands_below(plan: Plan, comparison: Comparison) -> List<Band> {
  paths = comparison.unshown_dropped.map(id => plan.old_tree.path_names(id))
  if paths.is_empty() { return [] }
  [Band.listing("elsewhere", wording.dropped_heading(comparison.scope), :red, paths)]
}

fn trees_width(layout: Layout) -> Int {
  // A taller picture gets a wider gap, so that its lines are less steep.
  gap = 300 + min(layout.height / 12, 600)
  layout.left.width + gap + layout.right.width
}

fn width_of(bands: [Band]) -> Int { bands.map(band => band.width()).max() else 0 }

fn height_of(bands: [Band]) -> Int { bands.sum(band => band.height()) }

// The heights in the trees and their links are measured from the top of the trees.
pub fn Page.draw(self, old_tree: [Html], new_tree: [Html], links: [Html]) -> Html {
  trees_top = header_height + height_of(@above)
  trees_bottom = trees_top + @trees_height
  height = trees_bottom + height_of(@below) + margin / 2
  """
    <svg xmlns="http://www.w3.org/2000/svg" width="{@width}" height="{height}" viewBox="0 0 {@width} {height}" font-family="{family}" font-size="{font_size}">
    <rect width="{@width}" height="{height}" fill="#ffffff"/>
    {@header.draw(@width)}{draw_bands(@above, header_height)}<g transform="translate(0 {trees_top})">
    <g id="old">
    {old_tree}</g>
    <g id="new">
    {new_tree}</g>
    <g id="links">
    {links}</g>
    </g>
    {draw_bands(@below, trees_bottom)}</svg>

    """
}

fn draw_bands(bands: [Band], top: Int) -> List<Html> {
  List.filled_by(bands.size, at => bands[at].draw(margin, top + height_of(bands[..at])))
}
