// What the best students in a question's subject put for it.
import fields
import extra/text_order
import ./marking { Answer, every_answer }
import ./scoring { Marked }

const last_place = 10

// How many toppers gave one answer.
pub data Votes { answer: Answer, count: Size }

pub data TopLine { toppers: Size, votes: List<Votes> }

pub data Topper { student: Size, name: Text, class_name: Text, answer: Answer }

pub Topper is fields.Fields

// Returns the toppers' positions in the exam.
fn toppers(marked: Marked, question: Size) -> List<Int> {
  require question < marked.exam.questions.size

  sitting = marked.sittings[marked.exam.questions[question].subject]
  top_scorers(sitting.totals).map(at => sitting.students[at])
}

// Returns the positions of the ten best scores, and of any that's level with the tenth.
fn top_scorers(scores: [Int]) -> List<Int> {
  // Stepping down a whole tie at a time takes at most ten steps, and is quicker than a sort.
  var lowest = scores.max() else return []
  while scores.count(score => score >= lowest) < last_place {
    lowest = scores.filter(score => score < lowest).max() else break
  }

  List.filled_by(scores.size, at => at).filter(at => scores[at] >= lowest)
}

pub fn top_line(marked: Marked, question: Size) -> TopLine {
  require question < marked.exam.questions.size

  given = toppers(marked, question).map(student => marked.exam.students[student].answers[question])
  TopLine { toppers: given.size, votes: votes_among(given) }
}

fn votes_among(given: [Answer]) -> List<Votes> {
  every_answer
    .map(answer => Votes { answer, count: given.count(other => other == answer) })
    .filter(votes => votes.count > 0)
    .sorted_by(votes => (votes.answer == :blank, -votes.count))
}

// Lists the toppers by name. Those who share one stay in the file's order.
pub fn top_list(marked: Marked, question: Size) -> List<Topper> {
  require question < marked.exam.questions.size

  var listed = toppers(marked, question).map(student => {
    sheet = marked.exam.students[student]
    Topper {
      student,
      name: sheet.name,
      class_name: sheet.class_name,
      answer: sheet.answers[question],
    }
  })

  text_order.sort_by(edit listed, topper => topper.name)
  listed
}
