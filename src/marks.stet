// What's drawn in a film's margins: the registration crosses, and its name.
import ./letters
import ./sheet { Sheet }

// A solid rectangle of the film's pixels.
pub data Mark { left: Int, top: Int, width: Size, height: Size }

pub fn Mark.has_row(self, y: Int) -> Bool { @top <= y < @top + @height }

pub spec fn Mark.covers(self, x: Int, y: Int) -> Bool {
  @left <= x < @left + @width and @top <= y < @top + @height
}

// A cross is a quarter of an inch across, in lines of a hundredth.
fn cross_size(sheet: Sheet) -> Size { sheet.dpi / 4 }

pub fn crosses(sheet: Sheet) -> List<Mark> {
  // They're in the margins, so no mask can change them.
  claim every line in result {
    line.top + line.height <= sheet.margin
      or line.left + line.width <= sheet.margin
      or line.top >= sheet.canvas.height - sheet.margin
      or line.left >= sheet.canvas.width - sheet.margin
  }

  (width, height, margin) = (sheet.canvas.width, sheet.canvas.height, sheet.margin)
  (long, thin) = (cross_size(sheet), sheet.dpi / 100)
  [
    Mark { left: 0, top: 0, width, height: margin },
    Mark { left: 0, top: height - margin, width, height: margin },
    Mark { left: 0, top: 0, width: margin, height },
    Mark { left: width - margin, top: 0, width: margin, height },
  ].flat_map(side => [side.middle(long, thin), side.middle(thin, long)].list())
}

fn Mark.middle(self, width: Size, height: Size) -> Mark {
  Mark { left: @left + (@width - width) / 2, top: @top + (@height - height) / 2, width, height }
}

// The name begins above the artwork's corner, and ends before the top cross. If it doesn't fit
// there, it starts nearer the film's edge, then gets smaller, and at last is cut short.
pub fn label(sheet: Sheet, name: Str) -> List<Mark> {
  require not name.is_empty()

  (gap, advance) = (sheet.dpi / 30, letters.width + 1)
  end = (sheet.canvas.width - cross_size(sheet)) / 2 - gap
  stroke = ((end - gap) / (advance * name.size)).clamp(sheet.dpi / 120, sheet.dpi / 60)
  shown = name.bytes.first_items((end - gap) / (advance * stroke))
  left = min(sheet.margin, end - shown.size * advance * stroke)
  top = (sheet.margin - letters.height * stroke) / 2

  var marks = List<Mark>()
  for i, letter in shown {
    for y in 0..letters.height {
      for x in 0..letters.width {
        if not letters.is_inked(letter, x, y) { continue }
        marks.push(Mark {
          left: left + (i * advance + x) * stroke,
          top: top + y * stroke,
          width: stroke,
          height: stroke,
        })
      }
    }
  }

  marks
}
