// The numbered commissions. Finding a pile that's fair to play can take hundreds of drafts, which
// is too slow for the page, so slow/vet.stet has done that, and the ledger says which drafts
// passed.
import ../../rules/kit { Kit }
import ../../rules/pattern { Glaze }
import ../../rules/vector { polar }
import ../designing { Design, Patch, patch, plate_units }
import ../motifs/scene { Scene, polygon }
import ./draft { Draft, Inlay }
import ./order { Number, Order, tip }

const ledger_text: Str = embed "ledger.txt"

// Each commission's attempts, with one for each of its piles.
const ledger: List<List<Int>> = ledger_text.lines().map(
  line => line.split(' ')
    .list()
    .map(word => word.to_int() else panic("the ledger has only numbers"))
)

pub fn design(number: Number) -> Design {
  order = Order(number)
  drafts = List.filled_by(
    order.lots.size,
    lot => Draft.of(order, lot, ledger[number - 1][lot]) else panic("the ledger is out of date"),
  )

  Design {
    brief: "{order.motif.title}, with {order.motif.parts} still to find. {tip(order.grade)}",
    picture: picture(order, drafts),
    kit: Kit { piles: drafts.map(it => it.pile), smudge: order.grade.smudge() },
  }
}

fn picture(order: Order, drafts: [Draft]) -> List<Patch> {
  inlays = drafts.flat_map(it => it.inlays)
  patterns = drafts.map(it => it.pile.plate.pattern)
  painted = patterns.flat_map(it => [it.ground] + it.coats.map(coat => coat.glaze))
  colors = Glaze.all.filter(glaze => glaze != :white and painted.has(glaze))
  tiled = List.filled_by(order.scene.petals.size, petal => tiled_glaze(petal, inlays, colors))
  rims = patch(order.palette.pale, order.scene.lay, inlays.map(it => rim(it)).join(""))
  rimmed = Scene { ..order.scene, behind: order.scene.behind + [rims] }
  rimmed.picture(order.grade.scale, order.palette, tiled)
}

// A petal that's already tiled matches the gap that it's paired with, or else one of the plates.
fn tiled_glaze(petal: Int, inlays: [Inlay], colors: [Glaze]) -> Glaze? {
  if inlays.any(it => it.petal == petal) { return none }
  partner = inlays.filter(it => it.petal / 2 == petal / 2).map(it => it.shard.glaze)
  partner.first_where(glaze => glaze != :white) else colors[petal / 2 % colors.size]
}

// A pale rim keeps a gap easy to see where it juts out of its petal.
fn rim(inlay: Inlay) -> Text {
  polygon(
    inlay.pose.placed(inlay.shard.outline)
      .map(corner => corner / plate_units + polar(8.0, (corner - inlay.pose.at).angle()))
  )
}
