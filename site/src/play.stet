// The page's state, and everything that the player can do to it.
import widgets/dialog
import ./address
import ./content/commissions/order { Number, last_number }
import ./content/puzzle { Puzzle }
import ./record
import ./rules/game { Game, Stars }
import ./rules/toss { Toss }
import ./rules/wreck { Wreck }
import ./sitting { Phase, Sitting }
import ./sound
import ./words

// All that starts afresh with each game belongs in this one var.
var sitting = resumed(address.asked_for() else record.first_unfinished())

// The views read its parts through these, so that each is drawn again only when its own part
// changes.
pub live puzzle = @sitting.puzzle
pub live game = @sitting.game
pub live pile = @sitting.pile
pub live toss = @sitting.toss
pub live phase = @sitting.phase
pub live wreck = @sitting.wreck
pub live is_as_resumed = @sitting.is_as_resumed
pub live is_helped = @sitting.is_helped

// How far a moving phase has got, from 0 to 1.
pub var progress = 0.0

// Stars are saved as the last plate breaks, so the page goes on showing these until it has settled.
var best_before_toss: Stars = 0

pub live design = @puzzle.design()
pub live plate = @game.piles[@pile].plate
pub live can_aim = not @phase.is_moving and not @game.is_over()
pub live remark = words.remark(@sitting, @design.brief, record.was_shown_how(@puzzle))

pub fn best_stars(earned_by: Puzzle) -> Stars {
  if earned_by == @puzzle and @phase.is_moving { @best_before_toss } else { record.best(earned_by) }
}

pub fn commission_stars() -> Int {
  List.filled_by(last_number, i => Int(best_stars(:commission(i + 1)))).sum()
}

// Taking aim also clears the last plate away.
pub fn aim(next: Toss) {
  if not @can_aim { return }
  if @phase == :settled { take_next_plate() }
  @sitting.toss = next
}

pub fn take_plate(from: Int) {
  if not @can_aim or @game.left_in(from) == 0 { return }
  @sitting.pile = from
  @sitting.wreck = none
  @sitting.phase = :aiming
}

fn take_next_plate() { take_plate(@game.next_pile(@pile) else return) }

pub fn go_on() {
  if @phase == :aiming { let_fly() } else { take_next_plate() }
}

action let_fly() {
  skip if running

  @best_before_toss = record.best(@puzzle)
  sound.lift()
  await animate(:flying, @toss.seconds())
  if Wreck.of_toss(@game, @pile, @toss) is some(broken) {
    record.note(@puzzle, broken.after)
    @sitting.is_helped = record.was_shown_how(@puzzle)
    @sitting.wreck = broken
    @sitting.is_as_resumed = false
    sound.crash(broken.fresh().size)
    await animate(:cracking, 0.8)
    await animate(:parting, 0.45)
    sound.chimes(broken.found_count() + broken.replaced_count(), delay: 0.6)
    await animate(:fitting, 2.3)
    @sitting.game = broken.after
    @sitting.phase = :settled
  } else {
    sound.thud()
    await animate(:dropping, 0.9)
    @sitting.phase = :aiming
  }
}

fn animate(next: Phase, seconds: F64) {
  @sitting.phase = next
  @progress = 0.0
  if Window.matches_media("(prefers-reduced-motion: reduce)") { return }
  start = await Window.next_frame()
  while @progress < 1.0 {
    now = await Window.next_frame()
    @progress = min(1.0, (now - start) / 1000.0 / seconds)
  }
}

pub fn turn_to(next: Puzzle) {
  if next == @puzzle { return }

  // A pasted address can turn the page behind a question, whose answer isn't about this puzzle.
  start_over.stop()
  show_me_how.stop()

  // Another tab may have turned to a commission since this one did.
  record.note_on_view(@puzzle)
  take_up(resumed(next))
}

task note_puzzle {
  restart on @puzzle

  record.note_on_view(@puzzle)
  address.point_to(@puzzle)
}

task follow_address {
  restart on address.fragment

  if address.asked_for() is some(asked) { turn_to(asked) }
  address.point_to(@puzzle)
}

pub fn try_again() {
  record.forget_game(@puzzle)
  show_new_game()
}

pub action start_over() {
  skip if running

  // There's nothing of this game to forget, and any that's saved is another tab's.
  if @game.broken.is_empty() and @wreck is none {
    show_new_game()
    return
  }

  is_sure = await dialog.confirm(
    "Start {@puzzle.mention()} over?",
    detail: "Its gaps will be emptied, and you'll get all its plates back. You keep your best stars.",
    accept: "Yes, start over",
    decline: "Keep this game",
    is_destructive: true,
  )

  if is_sure { try_again() }
}

pub action show_me_how(number: Number) {
  skip if running

  is_sure = await dialog.confirm(
    "Be shown how?",
    detail: "It costs the third star. You'll start a new game with the maker's tosses to follow, but from now on Commission {number} earns two stars at most. You keep your best stars.",
    accept: "Yes, show me",
    decline: "No, thanks",
    is_destructive: true,
  )

  if not is_sure { return }
  record.note_shown_how(number)
  try_again()
  Window.focus("go")
}

fn show_new_game() {
  take_up(Sitting(@puzzle, Game(@design.kit), record.was_shown_how(@puzzle)))
}

fn resumed(puzzle: Puzzle) -> Sitting {
  Sitting(puzzle, record.resume(puzzle), record.was_shown_how(puzzle))
}

fn take_up(take next: Sitting) {
  let_fly.stop()
  sound.hush()
  @sitting = next
}
