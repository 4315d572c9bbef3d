// What the best students on the rest of a question's subject put for it.
import fields
import extra/text_order
import ./marking { Answer, every_answer }
import ./scoring { Marked, differ_only_at, rest_scores_agree }

const last_place = 10

// How many toppers gave one answer.
pub data Votes { answer: Answer, count: Size }

pub data TopLine { toppers: Size, votes: List<Votes> }

pub data Topper { student: Size, name: Text, class_name: Text, answer: Answer }

pub Topper is fields.Fields

// What claims mean by a question's toppers: those who sat its subject, and have under ten ahead of
// them on that subject's other questions.
spec fn best_for(marked: Marked, question: Size) -> [Int] {
  require question < marked.exam.questions.size

  (sitters, rest) = (marked.sitters_for(question), marked.rest_scores(question))
  range_list(0, sitters.size)
    .filter(at => rest.count(other => other > rest[at]) < 10)
    .map(at => sitters[at])
}

// Returns the toppers' positions in the exam.
fn toppers(marked: Marked, question: Size) -> List<Int> {
  require question < marked.exam.questions.size
  claim result == best_for(marked, question)

  // Nobody is there twice, or without having sat the subject, and there are never too few.
  claim result.all_distinct(student => student)
  claim every student in result { marked.sitters_for(question).has(student) }
  claim result.size >= min(10, marked.sitters_for(question).size)

  (sitters, ability) = (marked.sitters_for(question), marked.rest_scores(question))
  prove sitters.all_distinct(student => student)
  prove top_scorers(ability).all_distinct(at => at)
  top_scorers(ability).map(at => sitters[at])
}

// Returns the positions of the ten best scores, and of any that's level with the tenth.
fn top_scorers(scores: [Int]) -> List<Int> {
  claim result
    == range_list(0, scores.size).filter(at => scores.count(other => other > scores[at]) < 10)
  claim result.size >= min(10, scores.size)

  // Nobody is passed over for someone who did no better.
  claim every chosen in result {
    every at, score in scores { score < scores[chosen] or result.has(at) }
  }

  // Stepping down a whole tie at a time takes at most ten steps, and is quicker than a sort.
  var lowest = scores.max() else return []
  while scores.count(score => score >= lowest) < last_place {
    invariant scores.count(score => score > lowest) < last_place

    lowest = scores.filter(score => score < lowest).max() else break
  }

  prove scores.count(score => score > lowest) < 10
  prove scores.count(score => score >= lowest) >= 10 or every score in scores { score >= lowest }
  prove every score in scores { score < lowest or scores.count(other => other > score) < 10 }
  prove every score in scores {
    score >= lowest or scores.count(other => other > score) >= 10
  }

  everyone = List.filled_by(scores.size, at => at)
  prove everyone == range_list(0, scores.size)
  everyone.filter(at => scores[at] >= lowest)
}

pub fn top_line(marked: Marked, question: Size) -> TopLine {
  require question < marked.exam.questions.size

  spec best = best_for(marked, question)
  claim result.toppers == best.size
  claim result.votes.sum(votes => votes.count) == result.toppers
  claim are_votes_among(
    result.votes,
    best.map(student => marked.exam.students[student].answers[question]),
  )

  given = toppers(marked, question).map(student => marked.exam.students[student].answers[question])
  TopLine { toppers: given.size, votes: votes_among(given) }
}

// Says that each answer that was given is there once, with its true count, and in its place.
spec fn are_votes_among(found: [Votes], given: [Answer]) -> Bool {
  (every votes in found { 0 < votes.count == given.count_of(votes.answer) })
    and (every answer in given { found.any(votes => votes.answer == answer) })
    and every later in 0..found.size {
      every earlier in 0..later { comes_before(found[earlier], found[later]) }
    }
}

spec fn comes_before(one: Votes, other: Votes) -> Bool {
  :chose(first) = one.answer else return false
  :chose(second) = other.answer else return true
  one.count > other.count or (one.count == other.count and Int(first) < Int(second))
}

fn votes_among(given: [Answer]) -> List<Votes> {
  claim are_votes_among(result, given)
  claim result.sum(votes => votes.count) == given.size

  counted =
    every_answer.map(answer => Votes { answer, count: given.count(other => other == answer) })
  prove counted.sum(votes => votes.count) == given.size
  prove every answer in given {
    counted.any(votes => votes.answer == answer and votes.count > 0)
  }

  chosen = counted.filter(votes => votes.count > 0)
  prove every answer in given { chosen.any(votes => votes.answer == answer) }
  chosen.sorted_by(votes => (votes.answer == :blank, -votes.count))
}

// Lists the toppers by name. Those who share one stay in the file's order.
pub fn top_list(marked: Marked, question: Size) -> List<Topper> {
  require question < marked.exam.questions.size

  // It has the very students that the line counts, each with what's on their own sheet.
  spec best = best_for(marked, question)
  claim is_permutation(result.map(topper => Int(topper.student)), best)
  claim every topper in result {
    marked.exam.students.get(topper.student) is some(sheet)
      and topper.name == sheet.name
      and topper.class_name == sheet.class_name
      and topper.answer == sheet.answers[question]
  }

  var listed = toppers(marked, question).map(student => {
    sheet = marked.exam.students[student]
    Topper {
      student,
      name: sheet.name,
      class_name: sheet.class_name,
      answer: sheet.answers[question],
    }
  })

  text_order.sort_by(edit listed, topper => topper.name)
  listed
}

// However a question is keyed, and whether or not it's dropped, it has the same toppers. So a wrong
// key can't pick the students who agree with it.
pub proof fn key_cannot_pick_toppers(one: Marked, other: Marked, question: Size) {
  require question < one.exam.questions.size and differ_only_at(one, other, question)
  claim top_line(one, question) == top_line(other, question)
  claim top_list(one, question) == top_list(other, question)

  rest_scores_agree(one, other, question)
}
