// Which of its two printouts the opened screen gives. The print styles leave out the other one.

pub type Job = diagrams | sheet_to_fold

// The browser's own Print command gives the diagrams, so a choice of the sheet doesn't last.
pub var job = Job.diagrams

pub action print(chosen: Job) {
  skip if running

  @job = chosen
  _ = await Window.next_frame()
  Window.print()
}

// A phone may send "afterprint" before it has laid out the pages, so there the choice lasts until
// the player comes back to this page.
task forget_choice {
  run while @job != :diagrams

  if Window.matches_media("(pointer: coarse)") {
    await Window.wait_for(["pointerdown", "keydown"])
  } else {
    await Window.wait_for(["pointerdown", "keydown", "afterprint"])
  }

  @job = :diagrams
}
