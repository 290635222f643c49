// Times and rations the answers to a viewer's questions.
import ./answers { Answer }

// A pager may take an answer for a command to redraw, and so ask again without end. This is how
// many answers it gets before the editor presses a key or the viewer stops.
const max_answers_in_a_row = 16

// A pager would take the answer to a file's question for keys. It always goes on to print its
// prompt, so a viewer is answered only once it has waited this long without printing text.
const answer_delay = 100ms

data PendingAnswer { answer: Answer, waited: Duration = 0s }

pub type AnswerQueue {
  pending: List<PendingAnswer> = [],  // to the questions since the last text, oldest first
  given_in_a_row: Int = 0,
}

pub fn AnswerQueue.new() -> AnswerQueue { AnswerQueue {} }

pub fn AnswerQueue.is_empty(self) -> Bool { @pending.is_empty() }

// Whether the viewer has any of its ration left.
pub fn AnswerQueue.has_room(self) -> Bool { @given_in_a_row + @pending.size < max_answers_in_a_row }

pub fn AnswerQueue.add(edit self, take answer: Answer) {
  proved require @has_room()

  @pending.push(PendingAnswer { answer })
}

pub fn AnswerQueue.renew_ration(edit self) { @given_in_a_row = 0 }

// The viewer has gone on to print text, so it wasn't waiting.
pub fn AnswerQueue.cancel(edit self) { @pending.clear() }

pub fn AnswerQueue.note_wait(edit self, time: Duration) {
  for edit each in @pending { each.waited += time }
}

// Returns the answers that the viewer has waited for.
pub fn AnswerQueue.take_due(edit self) -> List<Answer> {
  var due = List<Answer>()
  while @pending.first() is some(oldest) and oldest.waited >= answer_delay {
    due.push(@pending.remove(0).answer)
  }

  @given_in_a_row += due.size
  due
}
