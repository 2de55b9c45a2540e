// A wrong answer from the index only costs the parser time, so its own tests wouldn't notice one.
import ./helpers { letter, letters }

type Kind = a | b | c | d
type Step = enter(Kind, Kind?) | leave | move_on(Bool)

test "the index finds the first resuming point, however those change" (
  input: [Kind; 24],
  steps: List<Step>,
) {
  tokens = letters(input.map(kind => kind.name).join(""))
  var obstacles = in_group(tokens, 0, 20), nesting = Nesting<Char>.new()
  var declared = List<List<Char>>(), opening: Size = 0
  for step in steps {
    match step {
      :enter(first, second) => {
        kinds = [first, second else first].map(letter)
        nesting.enter(0, kinds, [], opening)
        obstacles.declare(kinds)
        declared.push(kinds)
      }
      :leave => if declared.pop() is not none { _ = nesting.leave() }
      :move_on(is_far) => opening += if is_far { 5 } else { 1 }
    }

    expect obstacles.first_after(opening, nesting)
      == List.filled_by(21, index => index).first_where(index => {
        index > opening and declared.any(kinds => kinds.has(tokens[index].character))
      })
  }
}
