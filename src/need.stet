// Something that the father needs, as a list of steps that are done in order. Steps are accepted
// and finished in duties.stet, and rewritten in planning.stet.
import time
import server/store
import ./sharing { Minutes, Place }

pub const max_steps = 20

// A form shows the message that follows each `where`.
pub type Title = Text
  where not it.is_blank() and it.char_count() <= 100, "Describe it in up to 100 characters."

pub type Note = Text where it.char_count() <= 2_000, "Keep it to 2,000 characters."

// What a step asks of someone, and so what they agree to by accepting it. The page makes up `id`.
pub data Task { key id: Int, title: Title, minutes: Minutes, place: Place }

// What a need says around its steps, which someone who takes one on also relies on.
pub data Details { title: Title, notes: Note, due: time.Date? }

// The note is for whoever comes next.
pub data Completion { by: Text, at: Moment, note: Note }

pub type Progress = open | accepted(by: Text) | done(Completion)

// `passed_by` is in the order that they first passed, and lasts until the task is edited.
pub data Step { task: Task, progress: Progress = :open, passed_by: List<Text> = [] }

// A change that a sibling hasn't yet acknowledged. notices.stet keeps these up to date. `earlier`
// is from before someone else first changed the need, and `known` adds the sibling's own edits
// since.
//
// Say that Maya has a step for the 10th, and Noor moves it to the 5th. Both dates are then the
// 10th. If Maya moves it to the 7th, `known` becomes the 7th. So if Noor then puts it back to the
// 10th, that's still news to Maya, who is shown that it was the 7th.
pub data Notice { sibling_id: Text, earlier: Details, known: Details }

// A need that's called off has only steps that are done, so it asks nothing of anyone.
pub data Need {
  title: Title,
  notes: Note,
  due: time.Date?,
  steps: List<Step>,
  is_called_off: Bool = false,
  notices: List<Notice> = [],
  // of the one that put it on the list, which may since have been stopped
  routine_id: Text? = none,
} where is_done_in_order(steps) and (not is_called_off or steps.all(step => step.is_done()))

// No step is done while an earlier one isn't.
pub fn is_done_in_order(steps: [Step]) -> Bool {
  every i in 1..steps.size { steps[i - 1].is_done() or not steps[i].is_done() }
}

pub fn Step.is_done(self) -> Bool { @progress is :done(_) }

// Whoever has accepted the step, whether or not they've finished it.
pub fn Step.holder(self) -> Text? {
  match @progress {
    :open => none
    :accepted(by) => by
    :done(completion) => completion.by
  }
}

pub fn Need.details(self) -> Details { Details { title: @title, notes: @notes, due: @due } }

pub fn Need.is_finished(self) -> Bool { @steps.all(step => step.is_done()) }

// Whether the sibling has accepted a step that isn't done yet.
pub fn Need.has_duty(self, sibling: Str) -> Bool {
  @steps.any(step => step.progress == :accepted(sibling))
}

// Whether the step at this position is the one that the rest are waiting for.
pub fn Need.can_begin(self, at: Size) -> Bool {
  claim result
    == (at < @steps.size
      and @steps[at].progress is not :done(_)
      and every earlier in 0..at { @steps[earlier].progress is :done(_) })

  @steps.find_where(step => not step.is_done()) == at
}

// allow(slow-guard): the order is tested again, and a need has few steps.
pub fn Need.set_step(edit self, at: Size, take step: Step) {
  require at < @steps.size

  @steps[at] = step
}

pub fn Need.set_progress(edit self, at: Size, take progress: Progress) {
  require at < @steps.size

  @set_step(at, Step { ..@steps[at], progress })
}

// ## What earlier releases saved

pub Need is store.Row {
  version = 2

  // A need that has a step left to do has been shared out as one that's under way, so it stays so.
  fn upgrade(take old: NeedV1) -> Need {
    is_called_off = old.is_called_off and old.steps.all(step => step.is_done())
    Need { title: old.title, notes: old.notes, due: old.due, steps: old.steps, is_called_off }
  }
}

data NeedV1 {
  title: Title,
  notes: Note,
  due: time.Date?,
  steps: List<Step>,
  is_called_off: Bool = false,
} where is_done_in_order(steps)

pub NeedV1 is store.Row

pub Step is store.Row {
  version = 2

  fn upgrade(take old: StepV1) -> Step {
    match old.progress {
      :open(passed_by) => Step { task: old.task, passed_by }
      :accepted(by) => Step { task: old.task, progress: :accepted(by) }
      :done(completion) => Step { task: old.task, progress: :done(completion) }
    }
  }
}

data StepV1 { task: Task, progress: ProgressV1 = :open([]) }
pub StepV1 is store.Row

type ProgressV1 = open(passed_by: List<Text>) | accepted(by: Text) | done(Completion)
