// Keeps track of which bytes of the path file have been read, so that none is missed or read twice.
import ./words { ends_a_line, lines_in }

// The bytes in `from..to`. Only proofs have their `text`.
pub type Extent {
  pub readonly from: Int,
  pub readonly to: Int,
  is_mid_line: Bool,
  pub readonly text: ProofOnly<List<u8>>,
}
  claim @text.size == @to - @from and @is_mid_line == not ends_a_line(@text)

pub fn Extent.of(text: [u8], from: Int) -> Extent {
  claim result.from == from and result.text == text

  is_mid_line = text.last() is some(last) and last != '\n'
  Extent { from, to: from + text.size, is_mid_line, text: proof_only(text) }
}

pub fn Extent.empty_at(from: Int) -> Extent {
  claim result.from == from and result.text == []

  Extent.of([], from)
}

// Says whether some bytes are the next ones, and start a line. That's true of no bytes at all.
pub fn Extent.leads_to(self, next: Extent) -> Bool {
  next.from == next.to or (next.from == @to and not @is_mid_line)
}

pub fn Extent.add(edit self, next: Extent) {
  require @leads_to(next)
  claim @from == old @from and @text == old @text + next.text

  // No line is cut in two.
  claim lines_in(@text) == lines_in(old @text) + lines_in(next.text)

  if next.from == next.to { return }
  (@to, @is_mid_line) = (next.to, next.is_mid_line)
  @text = proof_only(@text + next.text)
}

test "the next bytes have to start just where these end, and on a new line" {
  lines = Extent.of("1 2\n", 10)
  expect lines.leads_to(Extent.of("3", 14)) and lines.leads_to(Extent.empty_at(0))
  expect not lines.leads_to(Extent.of("3", each(13, 15)))
  expect not Extent.of("1 2", 10).leads_to(Extent.of("3", 13))
}
