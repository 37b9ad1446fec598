// The names of the output files. Each has a number, so no two are the same, whatever the inks and
// shirts are called.
import ./job { Job }
import ./press { Plan }

pub const report = "report.txt"

pub fn mask(job: Job, plan: Plan, screen: Int) -> Text { "screen-{ending(job, plan, screen)}" }

pub fn film(job: Job, plan: Plan, screen: Int) -> Text { "film-{ending(job, plan, screen)}" }

fn ending(job: Job, plan: Plan, screen: Int) -> Text {
  suffix = if plan.is_base(screen) { "-base" } else { "" }
  "{screen + 1}{slug(job.inks[plan.inks[screen]].name)}{suffix}.png"
}

pub fn preview(job: Job, shirt: Int) -> Text {
  "preview-{shirt + 1}{slug(job.shirts[shirt].name)}.png"
}

// Keeps the start of a name's ASCII letters and digits, with a dash before each word.
fn slug(name: Str) -> Text {
  var out = "", is_in_word = false
  for byte in name.first_bytes(40).lower_ascii().bytes {
    is_kept = byte is 'a'..='z' | '0'..='9'
    if is_kept and not is_in_word { out.push('-') }
    if is_kept { out.push_char(Char(byte)) }
    is_in_word = is_kept
  }

  out
}

expect slug("PMS 186 C") == "-pms-186-c" and slug("../Crème\n") == "-cr-me" and slug("白") == ""
expect slug("x".repeat(500)).size == 41
