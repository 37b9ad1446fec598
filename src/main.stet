// shirt-ink JOB ARTWORK --screens N --out FOLDER
import cli
import io
import system
import ./angles { Angles, usual_angles }
import ./cost { Gain }
import ./design { Design }
import ./dots { Dots, any_dots }
import ./film { Screening }
import ./film_output
import ./halftone { Lpi }
import ./job
import ./mask_output
import ./moves
import ./nearby { Distance }
import ./output { Output }
import ./picture { Canvas }
import ./png_read
import ./preview_output
import ./recipes { Detail, Overprints, Tints }
import ./report
import ./search
import ./separation { Separator }
import ./sheet { Sheet }
import ./trap { Spread }

type Screens = Int where 1 <= it < 1 << 31, "must be a count of at least 1"

const usual_gain = Gain { delta_e: 0.25 }

// Picks a few stocked inks for a shirt design, and writes a mask for each screen and a preview on
// each shirt.
data Options {
  job: cli.File,                  // a JSON file of shirts, inks and exact colors
  artwork: cli.File,              // a PNG file
  screens: Screens,               // how many screens there are, counting a white base
  out: cli.File,                  // a new or empty folder
  tints: Tints = 20,              // steps from no ink to solid, so 1 keeps opaque art solid
  overprints: Overprints = 3,     // how many inks may lie on one spot, apart from the base
  least_gain: Gain = usual_gain,  // each screen has to lower ΔE by more than this
  dots: Dots = any_dots,          // the tints that the mesh holds, in percent
  choke: Distance = 0,            // pull white back this many pixels from bare shirt
  trap: Spread = 0,               // spread inks this many pixels under later solid ones
  lpi: Lpi?,                      // also write films, with this many dots to the inch
  angles: Angles?,                // the films' degrees (default: 22.5,52.5,82.5,7.5,37.5,67.5)
} where angles is none or lpi is not none, "--angles needs --lpi"

Options is cli.Cli {
  job as "JOB",
  artwork as "ARTWORK",
  screens as "-s --screens N",
  out as "-o --out FOLDER",
  least_gain as "--least-gain X",
  dots as "--dots LOW-HIGH",
  choke as "--choke N",
  trap as "--trap N",
  lpi as "--lpi N",
  angles as "--angles LIST"
}

type Failure = impossible(Text) | bad_input(Text) | not_written(Text)

fn read_input(file: cli.File) -> List<u8> {
  io.read(file.path()) catch e { fail Failure.bad_input("{e}") }
}

fn screening_for(options: Options, artwork: Canvas) -> Screening? {
  lpi = try options.lpi
  sheet = Sheet.new(artwork) catch e { fail Failure.impossible("{e}") }
  Screening { sheet, lpi, angles: options.angles else usual_angles }
}

fn run(options: Options) {
  // One set of masks is saved, for a plan that fits the screens and has one for each exact ink.
  claim mask_output.save.calls.size <= 1
  claim if succeeds { mask_output.save returned _ }
  claim before mask_output.save(_, separator, _, _, _) {
    moves.fits(separator.plan, separator.design.job, options.screens)
  }

  // If the base's white is printed first, it's separated as the base.
  claim before mask_output.save(_, separator, _, _, _) {
    moves.keeps_base_rule(separator.plan, separator.design.job)
  }

  // That's the plan that the search gave.
  claim before mask_output.save(_, separator, _, _, _) {
    last search.search(screens: screens) returned found
      and screens == options.screens
      and found.best.plan == separator.plan
  }

  // The report is about all that the search found, and the masks and previews that were saved.
  claim before report.text(design, told, told_ink, told_previews, screens, least_gain, angles) {
    (last search.search(design: searched) returned found
        and told == found
        and identical(design, searched))
      and (last mask_output.save returned has_ink and told_ink == has_ink)
      and (last preview_output.save returned previews and told_previews == previews)
      and screens == options.screens
      and least_gain == options.least_gain
      and if options.lpi is none {
        angles is none
      } else {
        angles == (options.angles else usual_angles)
      }
  }

  claim before Output.save_report(_, saved) { last report.text returned text and saved == text }

  // The plan is chosen and separated with the options that were asked for.
  claim before search.search(_, _, used, least_gain) {
    used.tints == options.tints
      and used.overprints == options.overprints
      and used.dots == options.dots
      and least_gain == options.least_gain
  }

  claim before Separator.new(_, _, used) {
    used.tints == options.tints
      and used.overprints == options.overprints
      and used.dots == options.dots
  }

  claim before mask_output.save(_, _, _, choke_by, trap_by) {
    choke_by == options.choke and trap_by == options.trap
  }

  // They're made from the job and the artwork that were read, and nothing else writes a file.
  claim before mask_output.save(_, separator, picture, _, _) {
    (last job.parse returned parsed and separator.design.job == parsed)
      and (last png_read.decode returned decoded and picture == decoded)
  }

  claim never uses files except [
    files.read,
    Output.open,
    mask_output.save,
    film_output.save,
    preview_output.save,
    Output.save_report,
  ]

  // The previews wait for the masks, and a folder that has a report is complete.
  claim before preview_output.save(_, shown_job, shown_plan, compared) {
    any mask_output.save(_, separator, picture, _, _) returned _ {
      shown_job == separator.design.job and shown_plan == separator.plan and compared == picture
    }
  }

  claim before Output.save_report(_, _) { preview_output.save returned _ }

  // So do the films, and artwork that can't have them is refused before the folder is touched.
  claim before film_output.save(_, film_job, film_plan, screening) {
    any mask_output.save(_, separator, picture, _, _) returned _ {
      film_job == separator.design.job
        and film_plan == separator.plan
        and screening.sheet.artwork == picture.canvas
        and screening.lpi == options.lpi
        and screening.angles == (options.angles else usual_angles)
    }
  }

  claim before Output.save_report(_, _) { options.lpi is none or film_output.save returned _ }
  claim before Output.open(_) { options.lpi is none or Sheet.new returned _ }

  (job_file, artwork_file) = (read_input(options.job), read_input(options.artwork))
  given = job.parse(job_file) catch e { fail Failure.bad_input("{options.job}: {e}") }
  artwork = png_read.decode(artwork_file) catch e {
    fail Failure.bad_input("{options.artwork}: {e}")
  }

  screening = screening_for(options, artwork.canvas)
  design = Design.new(given, artwork.bands) catch e { fail Failure.impossible("{e}") }

  // The folder is checked before the search, which can take a while.
  out = Output.open(options.out.path()) catch e { fail Failure.not_written("{e}") }
  detail = Detail { tints: options.tints, overprints: options.overprints, dots: options.dots }
  findings = search.search(design, options.screens, detail, options.least_gain) catch e {
    fail Failure.impossible("{e}")
  }

  plan = findings.best.plan
  separator = Separator.new(design, plan, detail)

  {
    has_ink = mask_output.save(out, separator, artwork, options.choke, options.trap)
    if screening is some(asked) { film_output.save(out, design.job, plan, asked) }
    previews = preview_output.save(out, design.job, plan, artwork)
    summary = report.text(
      design,
      findings,
      has_ink,
      previews,
      options.screens,
      options.least_gain,
      screening?.angles,
    )
    out.save_report(summary)
    io.with_stdout(print => print(summary))
  } catch e {
    fail Failure.not_written("{e}")
  }
}

fn complain(exit_code: u8, message: Str) -> u8 {
  io.report(exit_code, "shirt-ink: {system.unquoted_line(message)}")
}

fn main() -> u8 {
  options = cli.read<Options>("shirt-ink") catch e { return cli.report(e) }
  run(options) catch failure {
    return match failure {
      :impossible(message) => complain(1, message)
      :bad_input(message) => complain(2, message)
      :not_written(message) => complain(3, message)
    }
  }

  0
}
