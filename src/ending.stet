// What the player reads once the questions are over.
import printf
import ./memories { Afternoon }
import ./report
import ./screen { paragraph }
import ./theory
import ./transcript { Exchange }
import ./verdict

pub fn report_and_verdict(so_far: [Exchange], truth: Afternoon, has_fled: Bool) -> List<Text> {
  found = theory.form_theory(so_far)
  var lines: List<Text> = ["", "=== CONFIDENTIAL REPORT, by A. Pell, Examiner (Second Class) ==="]
  for text in report.write_up(so_far, found) {
    lines += [""] + paragraph("", printf.replace_control_chars(text))
  }

  marks = verdict.mark(found, truth)
  outcome = marks.verdict(has_fled)
  lines += ["", "=== {outcome.title} ===", ""] + paragraph("", outcome.epilogue(found))
  lines + [
    "",
    score_line(marks.has_cake, "You ate the cake"),
    score_line(marks.has_place, truth.hideout.account),
    score_line(marks.has_tool, truth.cutlery.account),
    score_line(marks.has_witness, "{truth.witness.account}."),
  ]
}

fn score_line(is_known: Bool, fact: Str) -> Text {
  "  {fact.pad_end(48)}{if is_known { "HE KNOWS" } else { "he missed it" }}"
}
