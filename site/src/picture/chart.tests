test "a cell's word says whether it's open or in a pillar, and a floor's richness and strain" {
  // The support is three cells across and four down, which is five eighths of the span.
  (bay, rock) = (Bay { span: 8, support: 4 * 480 + 3 }, Rock { salt: 5, span: 8 })
  expect bytes(word(0, bay, rock, is_pillar: false)) == [255, 0, 51, 159]
  expect bytes(word(0, none, rock, is_pillar: true)) == [0, 255, 0, 0]
  expect bytes(word(0, none, rock, is_pillar: false)) == [0, 0, 0, 0]
  expect bytes(word(0, none, none, is_pillar: false)) == [0, 0, 0, 0]
}

fn bytes(packed: u32) -> [u8; 4] {
  [u8.wrap(packed), u8.wrap(packed >> 8), u8.wrap(packed >> 16), u8.wrap(packed >> 24)]
}
