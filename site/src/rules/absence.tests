import random
import ../sample/sitting { made_up_exam }
import ./choosers { classes, other_misses }
import ./marking { Scheme, every_answer }
import ./sheets/reader { read_exam }
import ./sheets/writer { write_exam }

test "sixty absent students, anywhere in a file of 600, change no figure, class or miss" {
  text = write_exam(made_up_exam())
  var lines: List<Text> = text.lines().map(line => "{line}")
  var rng = random.new(1)
  for at in 0..60 {
    class = if at % 2 == 0 { "Darwin" } else { "A class of absentees" }
    lines.insert(3 + rng.below(lines.size - 2), "Away {at},{class}{",".repeat(36)}")
  }

  decided = Decisions { scheme: Scheme.all[each(0..3)] }
  (was, now) = (decided.mark(read_exam(text)), decided.mark(read_exam(lines.join("\n"))))
  expect was.exam.absent.is_empty() and now.exam.absent.size == 60
  expect now.totals == was.totals
  for question in 0..36 {
    expect analyze(now, question) == analyze(was, question)
    expect curves(now, question) == curves(was, question)
  }

  for answer in every_answer {
    expect classes(now.exam, 1, answer) == classes(was.exam, 1, answer)
    expect other_misses(now, 1, answer) == other_misses(was, 1, answer)
  }
}
