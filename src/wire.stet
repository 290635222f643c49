// The bytes on their way to the terminal. Proofs also get what the terminal makes of them all.
import ./display { Display, display_after }
import ./permitted { is_safe }

pub type Wire {
  pub readonly bytes: List<u8> = [],
  taken: ProofOnly<List<u8>> = proof_only([]),
  pub readonly display: ProofOnly<Display> = proof_only(Display {}),
}
  claim is_safe(@taken)
  claim @display == display_after(@taken + @bytes)

pub spec fn Wire.is_all_untaken(self) -> Bool { @taken.is_empty() }

pub fn Wire.new() -> Wire { Wire {} }

pub fn Wire.put(edit self, byte: u8) {
  claim @display == (old @display).after(byte)

  @bytes.push(byte)
  @display = proof_only(@display.after(byte))
}

// Returns the bytes that have built up since the last call.
pub fn Wire.take_bytes(edit self) -> List<u8> {
  proved require @display.parser is :ready
  claim is_safe(result)
  claim result == old @bytes and @taken == old @taken + result and @bytes.is_empty()

  @taken = proof_only(@taken + @bytes)
  replace(edit @bytes, [])
}
