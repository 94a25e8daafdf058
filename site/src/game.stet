// The card that's being played, and the paper that's on the table.
import router
import storage
import widgets/dialog
import widgets/toasts
import ./cards
import ./folding { Folding, Move }
import ./hints
import ./motion
import ./picture { Picture }
import ./progress { Draft, Progress }

live saved = storage.slot("both-sides", Progress {}, on.outside_change: follow_other_tab())
pub live progress = @saved.value

live card_id = router.query("card") else cards.deck[0].id
pub live is_opened = router.query("view") == "opened"

pub var card = cards.find(@card_id) else cards.deck[0]
pub var folding = @progress.folding_of(@card)
pub var is_comparing = false
pub var wants_hint = false

live shown = Picture.of(@folding.paper)
pub live comparison = @card.goal.map(goal => picture.compare(@shown, goal.picture))
pub live is_solved = @comparison?.is_match() else false
pub live has_work_left = @card.goal is not none and not @is_solved
pub live design_title = if @is_solved { @card.title } else { "Your own design" }

pub live nearest_hint = if @wants_hint and not @is_solved and @card.goal is some(goal) {
  hints.nearest(goal, @folding)
} else {
  none
}

pub live hint = @nearest_hint?.move_now()

// Someone who has never folded anything here is shown their first fold.
pub live is_newcomer = @progress.drafts.is_empty() and @card.id == cards.deck[0].id

// This is an easy mistake to make by turning the paper over, and a hard one to spot.
pub live is_mirror_image = not @is_solved
  and @card.goal is some(goal)
  and picture.compare(@shown, goal.picture.mirrored(:e)).is_match()

task follow_address {
  restart on @card_id

  found = cards.find(@card_id)
  if found is none {
    toasts.show("That link isn’t to any card, so here’s the first one.", kind: :warning)
  }

  @card = found else cards.deck[0]
  @is_comparing = false
  @wants_hint = @is_newcomer
  take_up_draft()
}

// The sheet only seems to open. The paper stays folded, for the player to come back to.
task open_sheet {
  restart on @is_opened, @card.id

  if @is_opened { motion.backward(@folding.steps, @card.stance) } else { motion.stop() }
}

// A printout has to have the creases, and not a sheet that's halfway open.
task hold_still_to_print {
  loop {
    await Window.wait_for(["beforeprint"])
    motion.stop()
  }
}

// Without this, the next move here would be saved over what the other tab has folded.
fn follow_other_tab() {
  if @progress.draft(@card.id) != Draft.of(@folding) { take_up_draft() }
}

fn take_up_draft() {
  motion.stop()
  @folding = @progress.folding_of(@card)
}

fn save() {
  (id, draft) = (copy @card.id, Draft.of(@folding))
  (is_match, result_id, folds) = (@is_solved, @card.result_id(), @folding.fold_count())
  @saved.change(it => {
    it.keep_draft(id, draft)
    if is_match { it.note_solved(result_id, folds) }
  })
}

pub fn toggle_comparing() { @is_comparing = @has_work_left and not @is_comparing }

pub fn toggle_hint() { @wants_hint = @has_work_left and not @wants_hint }

// The table only offers moves that the rules allow.
pub fn make(move: Move, from_angle: F64 = 0.0) {
  @folding.make(move) catch _ { panic("a refused move was offered") }
  @wants_hint = false
  show_last_step(from_angle)
  save()
}

pub fn undo() {
  step = @folding.steps.last() else return
  motion.backward([step], @card.stance)
  @folding.undo()
  save()
}

pub fn redo() {
  if @folding.undone.is_empty() { return }
  @folding.redo()
  show_last_step(0.0)
  save()
}

// It's like a new move, but isn't played out. A sheet that's still opening has the old folds.
pub fn refold(take changed: Folding) {
  motion.stop()
  @folding = changed
  @wants_hint = false
  save()
}

// A design of one's own has no card to be folded again from, and the next move would forget it.
pub action start_over() {
  skip if running

  if @card.goal is none and @folding.fold_count() > 0 {
    is_sure = await dialog.confirm(
      "Start over?",
      detail: "This unfolds your design. Redo can bring it back, until you make a new move.",
      accept: "Yes, start over",
      decline: "Keep folding",
    )
    if not is_sure { return }
  }

  motion.backward(@folding.steps, @card.stance)
  @folding.start_over()
  save()
}

fn show_last_step(from_angle: F64) {
  if @folding.steps.last() is some(step) {
    motion.forward(step, @card.stance, from_angle: from_angle)
  }
}
