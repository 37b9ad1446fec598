// Reads a plan's masks back from the output folder, side by side, for the previews and the films.
import io
import ./job { Job }
import ./mask_file { MaskFile, MaskRows }
import ./names
import ./output { Output }
import ./picture { Canvas }
import ./press { Plan }

pub data MaskChanged { name: Text }

MaskChanged is Shown {
  fn text(self) -> LogLine {
    "{@name} was changed while the previews or films were being made"
  }
}

pub fn open(out: Output, job: Job, plan: Plan, canvas: Canvas) -> List<MaskFile> {
  claim if succeeds {
    result.size == plan.screen_count() and every screen, own in result {
      own.next == 0 and any io.Folder.read(_, name, _) returned file {
        name == names.mask(job, plan, screen) and own.file == file
      }
    }
  }

  List.filled_by(plan.screen_count(), screen => {
    name = names.mask(job, plan, screen)
    MaskFile.open(name, canvas, out.folder.read(name)) else fail MaskChanged { name }
  })
}

pub fn read_bands(edit masks: [MaskFile], count: Size) {
  claim masks.size == (old masks).size and every screen, own in masks {
    own.file == (old masks)[screen].file
      and own.next == (old masks)[screen].next + count
      and own.bands.size == count
  }

  claim if succeeds {
    every own in masks { not own.is_damaged }
  }

  masks.parallel_each((_, edit own) => own.read_bands(count))
  for own in masks { check(own) }
}

pub fn rows_of(take files: List<MaskFile>) -> List<MaskRows> {
  claim result.size == (old files).size
    and every screen, own in result { own.source.file == (old files)[screen].file }

  var all = List<MaskRows>()
  for file in take files { all.push(MaskRows.new(file)) }
  all
}

pub fn move_rows(edit masks: [MaskRows], first: Size, end: Size) {
  claim masks.size == (old masks).size
    and every screen, own in masks { own.source.file == (old masks)[screen].source.file }

  masks.parallel_each((_, edit own) => own.move_to(first, end))
  for own in masks { check(own.source) }
}

// This comes after the masks are all read side by side, so that the first damaged one is named.
fn check(mask: MaskFile) {
  if mask.is_damaged { fail MaskChanged { name: mask.name } }
}
