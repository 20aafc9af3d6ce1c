// A commission's number is at the end of the page's address, as in #42.
import router
import ./content/commissions/order { number_in }
import ./content/puzzle { Puzzle }

pub live fragment = router.fragment()

pub fn asked_for() -> Puzzle? {
  number_in(@fragment).map(number => Puzzle.commission(number))
}

// This adds nothing to the history, so Back leaves the page however many have been looked through.
pub fn point_to(puzzle: Puzzle) {
  ending = if puzzle is :commission(number) { "#{number}" } else { "" }
  wanted = router.url.cut('#').0 + ending
  if wanted != router.url and Href.on_this_site(wanted) is some(href) { router.replace(href) }
}
