fn wrapped_text(turn: Int) -> Text { axes.counts_text(Notation.wrapped.written(turn)) }

test wrapped_text {
  -900_000       => "270.0000"
  7_255_000      => "5.5000"
  -1             => "359.9999"
  3_599_999      => "359.9999"
  0              => "0.0000"
  3_600_000      => "0.0000"
  -7_200_000     => "0.0000"
  11_458_253_611 => "305.3611"
}
