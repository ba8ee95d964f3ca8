type Row = Int where 0 <= it <= 100

test "the covered rows are those of the spans where they are now" (moves: List<(Bool, Row, Row)>) {
  var cover = Cover.new(100), spans = [Span { start: 0, end: 0 }; 2]
  for (is_second, start, end) in moves {
    cover.move(spans[Int(is_second)], Span { start, end })
    spans[Int(is_second)] = Span { start, end }
    masks = [cover.mask(0), cover.mask(1)]
    for y in 0..128 {
      expect ((masks[y / 64] >> (y % 64)) & 1 == 1) == spans.any(span => span.start <= y < span.end)
    }
  }
}
