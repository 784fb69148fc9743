// The pattern on the board, and her work on it.
import storage
import ../making/puzzle as puzzles
import ../rules/mark { Mark }
import ../rules/round { Round }
import ../rules/survey { Survey }
import ./progress { Progress }

live saved = storage.slot("zellige", Progress())

// These are separate so that a new mark doesn't make the pattern all over again.
pub live plan = @saved.value.plan
pub live puzzle = puzzles.make(@plan)
pub live counts_glides = @plan.counts_glides()
pub live survey = Survey(@puzzle.pattern, lists_glides: @counts_glides)
pub live grid = @puzzle.pattern.grid
pub live marks: List<Mark> = @saved.value.marks.map(mark => mark)
pub live round = Round.replay(@survey, @marks)
pub live number = @saved.value.number
pub live is_finished = @saved.value.is_finished
pub live notebook = @saved.value.notebook
pub live samples = @saved.value.samples
pub live revealed_trick = if @is_finished { @puzzle.trick } else { none }

// Whether to say that her saved work was lost. A new mark doesn't dismiss that.
pub var shows_loss = false

task notice_loss {
  run while @saved.is_unreadable

  @shows_loss = true
}

pub fn dismiss_loss() { @shows_loss = false }

pub fn submit(mark: Mark) {
  current = @plan
  @saved.change(it => it.add_mark(current, mark))
}

pub fn finish() {
  (current, answers) = (@plan, @survey)
  @saved.change(it => it.finish(current, answers))
}

pub fn move_on() {
  seed = u32(Random.below(1_000_000_000))
  @saved.change(it => it.move_on(seed))
}

pub fn erase_work() { @saved.set(Progress()) }
