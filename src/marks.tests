import ./picture { Canvas, Resolution }

type Side = Int where 1 <= it <= 2000
type PerMeter = u32 where 2000 <= it <= 500_000
type Letters = Int where 0 <= it <= 45

fn sheet_for(width: Side, height: Side, per_meter: u32) -> Sheet {
  resolution = Resolution { across: per_meter, down: per_meter, unit: 1 }
  Sheet.new(Canvas { width, height, resolution })
}

fn Mark.touches(self, other: Mark) -> Bool {
  @left <= other.left + other.width
    and other.left <= @left + @width
    and @top <= other.top + other.height
    and other.top <= @top + @height
}

// Returns a label's rows, with a character for each stroke's width.
fn drawing(marks: [Mark]) -> List<Text> {
  (left, top, stroke) = (marks.map(own => own.left).min() else 0, marks[0].top, marks[0].width)
  var rows = List<List<u8>>()
  for mark in marks {
    (x, y) = ((mark.left - left) / stroke, (mark.top - top) / stroke)
    rows.grow_to(y + 1, [])
    rows[y].grow_to(x + 1, ' ')
    rows[y][x] = '#'
  }

  rows.map(row => row.utf8_lossy())
}

test "there's a cross in the middle of each margin" {
  centers = crosses(sheet_for(300, 100, 11_811)).map(own => {
    (own.left + own.width / 2, own.top + own.height / 2, own.width > own.height)
  })

  expect centers == [(600, 150), (600, 650), (150, 400), (1050, 400)].flat_map(((x, y)) => {
    [(x, y, true), (x, y, false)].list()
  })
}

test "a name is spelled out" {
  expect drawing(label(sheet_for(300, 300, 11_811), "f-2.p")) == [
    "  ##         ###",
    " #  #       #   #",
    " #              #       ####",
    "###            #        #   #",
    " #     ###    #         #   #",
    " #           #     ##   #   #",
    " #          #####  ##   ####",
    "                        #",
    "                        #",
  ]
}

test "it's only cut short if it has to be, and the narrowest film still has its number" {
  (narrowest, usual) = (sheet_for(1, 1, 23_622), sheet_for(300, 300, 11_811))
  expect label(narrowest, "film-1-black.png") == label(narrowest, "film-1")
  expect label(narrowest, "film-1") != label(narrowest, "film-2")
  expect label(usual, "film-1-black.png") != label(usual, "film-1-black.pnq")
}

test "a name is in the top margin, clear of the crosses, and at least 1.2 mm tall" (
  width: Side,
  height: Side,
  per_meter: PerMeter,
  count: Letters,
) {
  sheet = sheet_for(width, height, per_meter)
  marks = label(sheet, "film-1-{"wg".repeat(count)[..count]}.png")
  expect not marks.is_empty()
  for mark in marks {
    expect mark.left > 0 and mark.top > 0 and mark.top + mark.height < sheet.margin
    expect not crosses(sheet).any(line => line.touches(mark))
    expect 7 * mark.height * 254 >= 12 * sheet.dpi
  }
}
