// The viewer's input, which has only the editor's keys and the relay's answers.
import net
import ./answers { Answer, is_harmless }
import ./keyboard { Typed }
import ./subsequences { is_subsequence, joining }
import ./survey { Phase, Survey }

spec type Part = keys(List<u8>) | answer(List<u8>)

pub type Inbox {
  pub readonly survey: Survey,                 // It goes on taking out replies that come late.
  unsent: List<u8> = [],                       // input that the viewer hasn't had room for
  answers: List<Answer> = [],                  // answers that the viewer hasn't been ready for
  sent: ProofOnly<List<u8>> = proof_only([]),  // with what was dropped once the viewer had gone
  parts: ProofOnly<List<Part>> = proof_only([]),
}
  // All of the input divides into whole, harmless answers and keys, which came in that order from
  // the terminal.
  claim @sent + @unsent == @parts.flat_map(part => part.bytes())
  claim every part in @parts {
    if part is :answer(bytes) { is_harmless(bytes) }
  }
  claim is_subsequence(@parts.flat_map(part => part.typed()), @survey.handled)

  // Only `add_typed` adds to what came from the terminal.
  claim every method except [add_typed] { @survey.received() == (old @survey).received() }

spec fn Part.bytes(self) -> [u8] {
  match self {
    :keys(bytes) | :answer(bytes) => bytes
  }
}

spec fn Part.typed(self) -> [u8] {
  if self is :keys(bytes) { bytes } else { [] }
}

pub fn Inbox.new(take survey: Survey) -> Inbox {
  proved require survey.received().is_empty()

  Inbox { survey }
}

pub fn Inbox.is_empty(self) -> Bool { @unsent.is_empty() and @answers.is_empty() }

pub fn Inbox.unsent_size(self) -> Size { @unsent.size }

pub fn Inbox.has_answers(self) -> Bool { not @answers.is_empty() }

// Returns the keys that were in it.
pub fn Inbox.add_typed(edit self, take typed: Typed, phase: Phase) -> List<u8> {
  claim @survey.received() == (old @survey).received() + typed.bytes
  claim @unsent == old @unsent + result

  spec handled = @survey.handled
  keys = @survey.keys_in(typed.bytes, phase)
  proof joining(
    @parts.flat_map(part => part.typed()),
    handled,
    keys,
    @survey.handled[handled.size..],
  )
  @unsent.extend(keys)
  @parts = proof_only(@parts + [Part.keys(keys)])
  keys
}

pub fn Inbox.hold_answers(edit self, take given: List<Answer>) { @answers.append(given) }

pub fn Inbox.drop_answers(edit self) { @answers.clear() }

pub fn Inbox.release_answers(edit self) {
  for answer in replace(edit @answers, []) {
    @unsent.extend(answer.bytes)
    @parts = proof_only(@parts + [Part.answer(answer.bytes)])
  }
}

// This never waits, since the viewer may itself be waiting for its output to be read.
pub fn Inbox.write_to(edit self, viewer: net.ConnId) {
  // It offers what's unsent, and keeps just what the viewer didn't take.
  claim Net.write_some.calls.size == if (old @unsent).is_empty() { 0 } else { 1 }
  claim before Net.write_some(_, bytes) { bytes == old @unsent }
  claim every Net.write_some(_, bytes) returned outcome {
    if outcome is :sent(count) { @unsent == bytes[count..] }
  }

  if @unsent.is_empty() { return }
  done = match Net.write_some(viewer, @unsent) {
    :sent(count) => count
    :closed | :secured => @unsent.size
  }

  @sent = proof_only(@sent + @unsent[..done])
  @unsent.remove_range(0, done)
}
