// What the questions are called, given their headings.

type HeadingNumber = Int where 1 <= it <= 999

// Returns the headings' numbers if each has one of its own, and otherwise counts from 1.
pub fn question_numbers(headings: [Text]) -> List<Int> {
  claim result.size == headings.size

  spec is_numbered = headings.all(heading => heading_number(heading) is not none)
    and headings.all_distinct(heading => heading_number(heading))
  claim every at, number in result {
    if is_numbered { heading_number(headings[at]) == number } else { number == at + 1 }
  }

  // A teacher who's told a number is never left with two questions to choose from.
  claim result.all_distinct(number => number)

  counted = List.filled_by(headings.size, at => at + 1)
  var numbers = List<Int>()
  for at, heading in headings {
    invariant numbers.size == at and numbers.all_distinct(number => number)
    invariant every done, found in numbers { heading_number(headings[done]) == found }

    number = heading_number(heading) else return counted
    if numbers.has(number) { return counted }
    numbers.push(number)
  }

  numbers
}

fn heading_number(heading: Str) -> HeadingNumber? {
  digits = heading.strip_prefix("Q") else heading.strip_prefix("q") else heading
  HeadingNumber.of(try digits.bytes.parse_digits(10))
}
