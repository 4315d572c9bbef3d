// The made-up paper, and what's really the matter with each question. Only the simulated students
// see the flaws. The dashboard has to find them from the answer sheets.
import ../rules/exam { Question }
import ../rules/marking { Choice }

// A mistaken idea that leads a student to the same kind of wrong answer again and again.
pub type Habit = motion_needs_force | everything_is_linear

pub type Flaw =
  | flawless
  | miskeyed(truth: Choice)
  | ambiguous(also_true: Choice)
  | unanswerable
  | untaught
  | trap(habit: Habit, bait: Choice)

// `hardness` is the ability at which a student has an even chance of knowing the answer.
pub data Item { question: Question, hardness: F64, flaw: Flaw }

fn item(
  wording: Str,
  options: [Text; 4],
  printed_key: Choice,
  hardness: F64,
  flaw: Flaw = :flawless,
) -> Item {
  // The number and the subject are filled in as the paper is put together.
  Item { question: Question { number: 0, wording, options, printed_key }, hardness, flaw }
}

fn section(subject: Size, items: [Item]) -> List<Item> {
  items.map(each => Item { ..each, question: Question { ..each.question, subject } })
}

pub const subjects: List<Text> = ["Physics", "Chemistry", "Mathematics"]

pub fn items() -> List<Item> {
  var paper = section(0, physics()) + section(1, chemistry()) + section(2, mathematics())
  for at in 0..paper.size { paper[at].question.number = at + 1 }
  paper
}

fn physics() -> List<Item> {
  [
    item("What is the SI unit of force?", ["Joule", "Newton", "Watt", "Pascal"], :b, -3.6),
    item(
      "A puck slides east at a steady speed on smooth ice. What is the net force on it?",
      ["Eastward", "Westward", "Zero", "Downward"],
      :c,
      -0.5,
      flaw: :trap(:motion_needs_force, :a),
    ),
    item("What current does 12 V drive through 4 Ω?", ["3 A", "8 A", "16 A", "48 A"], :a, -1.2),
    item(
      "A car doubles its speed. By what factor does its kinetic energy grow?",
      ["√2", "2", "8", "4"],
      :d,
      -0.6,
      flaw: :trap(:everything_is_linear, :b),
    ),
    item("What is the period of a 50 Hz wave?", ["2 ms", "20 ms", "50 ms", "5 s"], :b, 0.1),
    item(
      "A thrown ball is still rising. Ignoring air, what is the net force on it?",
      ["Downward", "Zero", "Sideways", "Upward"],
      :a,
      0.2,
      flaw: :trap(:motion_needs_force, :d),
    ),
    item(
      "Two 6 Ω resistors are joined in parallel. What is their combined resistance?",
      ["6 Ω", "12 Ω", "3 Ω", "36 Ω"],
      :b,
      -0.1,
      flaw: :miskeyed(:c),
    ),
    item("What is the power of a 25 cm lens?", ["0.04 D", "0.25 D", "4 D", "25 D"], :c, 0.9),
    item(
      "A probe in deep space turns its engine off. What does it do?",
      ["Speeds up", "Slows to a stop", "Starts to circle", "Keeps its velocity"],
      :d,
      -1.1,
      flaw: :trap(:motion_needs_force, :b),
    ),
    item("What is left after three half-lives?", ["1/8", "1/6", "1/3", "1/9"], :a, 0.4),
    item(
      "In the circuit shown, which bulb glows brightest?",
      ["Bulb P", "Bulb Q", "Bulb R", "Bulb S"],
      :d,
      0.0,
      flaw: :unanswerable,
    ),
    item(
      "A lift rises at a steady speed. How does the cable's pull compare with its weight?",
      ["It is smaller", "It is equal", "It is greater", "It is zero"],
      :b,
      0.7,
      flaw: :trap(:motion_needs_force, :c),
    ),
  ]
}

fn chemistry() -> List<Item> {
  [
    item("How many protons has a carbon atom?", ["4", "12", "6", "14"], :c, -1.6),
    item("How many moles are in 36 g of water?", ["2", "1", "0.5", "18"], :a, -0.4),
    item("What is the pH of 0.001 M HCl?", ["1", "11", "4", "3"], :d, 0.3),
    item("What is the oxidation state of Mn in KMnO₄?", ["+2", "+7", "+4", "+6"], :b, 0.6),
    item("Which of these molecules is linear?", ["H₂O", "SO₂", "CO₂", "NH₃"], :c, -0.2),
    item(
      "Which of these elements is a liquid at room temperature?",
      ["Mercury", "Iodine", "Sodium", "Bromine"],
      :a,
      -0.1,
      flaw: :ambiguous(:d),
    ),
    item("Which element is the most electronegative?", ["O", "Cl", "N", "F"], :d, -0.9),
    item("How many sigma bonds are in ethene?", ["4", "5", "6", "2"], :b, 1.2),
    item(
      "What is the ground-state term symbol of Fe²⁺?",
      ["⁶S", "³F", "⁵D", "⁴F"],
      :c,
      0.0,
      flaw: :untaught,
    ),
    item("Which of these ions is the smallest?", ["Mg²⁺", "Na⁺", "F⁻", "O²⁻"], :a, 1.5),
    item("Which gas does zinc release from dilute HCl?", ["Cl₂", "H₂", "O₂", "CO₂"], :b, -0.7),
    item("How many structural isomers has pentane?", ["2", "5", "4", "3"], :d, 0.8),
  ]
}

fn mathematics() -> List<Item> {
  [
    item("If 3x − 7 = 11, what is x?", ["4/3", "18", "6", "−6"], :c, -1.4),
    item(
      "Expand (x + 3)².",
      ["x² + 9", "x² + 6x + 9", "x² + 3x + 9", "2x + 6"],
      :b,
      -1.2,
      flaw: :trap(:everything_is_linear, :a),
    ),
    item(
      "What is the derivative of sin 2x?",
      ["2 cos 2x", "cos 2x", "−cos 2x", "2 sin x"],
      :a,
      0.2,
    ),
    item("What is log₂ 32?", ["4", "16", "6", "5"], :d, -0.5),
    item(
      "Two fair coins are tossed. What is the chance of at least one head?",
      ["1/2", "1/4", "2/3", "3/4"],
      :a,
      0.6,
      flaw: :miskeyed(:d),
    ),
    item(
      "A circle's radius is tripled. By what factor does its area grow?",
      ["9", "6", "3", "27"],
      :a,
      -0.2,
      flaw: :trap(:everything_is_linear, :c),
    ),
    item("How many pairs can be picked from 6 people?", ["12", "30", "15", "36"], :c, 0.5),
    item("What is 1 + 1/3 + 1/9 + …?", ["4/3", "3/2", "2", "3"], :b, 1.1),
    item(
      "What is √(9 + 16)?",
      ["25", "12", "5", "7"],
      :c,
      -1.6,
      flaw: :trap(:everything_is_linear, :d),
    ),
    item("What do the roots of x² − 5x + 6 add up to?", ["5", "−5", "6", "1"], :a, 0.0),
    item("What is (1 + i)⁴?", ["4", "4i", "0", "−4"], :d, 1.3),
    item("What is the area under y = x² from 0 to 3?", ["27", "9", "6", "3"], :b, 1.0),
  ]
}
