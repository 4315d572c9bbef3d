// Simulates an institute's students sitting the made-up paper.
import random { Rng }
import ../rules/exam { Exam, Student }
import ../rules/marking { Answer, Choice }
import ./paper { Habit, Item }

const class_size = 100

// `ability` is the class's average. The last two columns are how common each habit is in it.
table Class | title: Str  | ability: F64 | motion: F64 | linear: F64 {
  aryabhata | "Aryabhata" | 0.5          | 0.04        | 0.04
  bose      | "Bose"      | 0.1          | 0.05        | 0.45
  curie     | "Curie"     | 0.1          | 0.05        | 0.05
  darwin    | "Darwin"    | 0.0          | 0.65        | 0.05
  euler     | "Euler"     | -0.3         | 0.06        | 0.06
  faraday   | "Faraday"   | -0.3         | 0.06        | 0.45
}

const given_names = """
  Aarav Aditi Amara Ananya Arjun Chen Dev Diya Elena Farah Gauri Hana Imran Isha Jai Kabir Kavya Leela
  Mateo Meera Naveen Neha Nikhil Noor Omar Pooja Priya Rahul Riya Rohan Sana Tara Uma Varun Yusuf Zoya
  """

const family_names = """
  Ahmed Banerjee Bhat Chopra Das Desai Fernandes Ghosh Gill Gupta Iyer Jain Joshi Kapoor Khan Kumar
  Lim Mathew Mehta Menon Nair Okafor Patel Pillai Rao Reddy Sen Shah Singh Thomas Verma Yadav
  """

data Mind { ability: F64, caution: F64, habits: List<Habit> }

// The same seed always gives the same sheets. Twelve questions measure ability roughly, so with
// some seeds a hard question is flagged by chance.
pub fn made_up_exam(seed: Int = 5) -> Exam {
  var rng = random.new(seed)
  items = paper.items()
  names = shuffled_names(edit rng)

  var students = List<Student>()
  for class in Class.all {
    for _ in 0..class_size {
      mind = draw_mind(edit rng, class)
      answers = items.map(item => attempt(edit rng, mind, item))
      place = students.size
      students.push(Student { place, name: names[place], class_name: class.title, answers })
    }
  }

  Exam { questions: items.map(item => item.question), students, subjects: paper.subjects }
}

fn shuffled_names(edit rng: Rng) -> List<Text> {
  var names = List<Text>()
  for given in given_names.words() {
    for family in family_names.words() { names.push("{given} {family}") }
  }

  rng.shuffle(edit names)
  names
}

fn draw_mind(edit rng: Rng, class: Class) -> Mind {
  var habits = List<Habit>()
  if rng.chance(class.motion) { habits.push(:motion_needs_force) }
  if rng.chance(class.linear) { habits.push(:everything_is_linear) }
  Mind { ability: class.ability + rng.normal(), caution: 0.55 * rng.float(), habits }
}

fn attempt(edit rng: Rng, mind: Mind, item: Item) -> Answer {
  knows = rng.chance(1.0 / (1.0 + (1.9 * (item.hardness - mind.ability)).exp()))
  match item.flaw {
    :trap(habit, bait) => if mind.habits.has(habit) and rng.chance(0.85) { return :chose(bait) }
    :miskeyed(truth) => if knows { return :chose(truth) }
    :ambiguous(also_true) => if knows and rng.chance(0.5) { return :chose(also_true) }
    :unanswerable => return guess(edit rng, mind.caution)
    :untaught => return guess(edit rng, mind.caution + 0.4)
    :flawless => {}
  }

  if knows { :chose(item.question.printed_key) } else { guess(edit rng, mind.caution) }
}

fn guess(edit rng: Rng, caution: F64) -> Answer {
  if rng.chance(caution) { :blank } else { :chose(Choice.all[rng.below(Choice.all.size)]) }
}
