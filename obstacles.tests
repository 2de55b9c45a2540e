// A wrong answer from the cache only costs the parser time, so its own tests wouldn't notice one.
import ./helpers { Letter, letter, letters }

type Kind = a | b | c | d
type Step = enter(Kind, Kind?) | leave | move_on(Bool)

fn cache_of(tokens: [Letter]) -> ObstacleCache<Letter> {
  var cache = ObstacleCache<Letter>.new()
  cache.fill(tokens, 0, 20, Nesting.new())
  cache
}

// One cache is asked after every step. Constructs can begin and end between the other's lookups.
test "the cache finds the first resuming point, however those change" (
  input: [Kind; 24],
  steps: List<Step>,
) {
  tokens = letters(input.map(kind => kind.name).join(""))
  var always_asked = cache_of(tokens), seldom_asked = cache_of(tokens)
  var nesting = Nesting<Char>.new(), declared = List<List<Char>>(), opening: Size = 0
  for step in steps {
    match step {
      :enter(first, second) => {
        kinds = [first, second else first].map(letter)
        nesting.enter(0, kinds, [], opening)
        declared.push(kinds)
      }
      :leave => if declared.pop() is not none { _ = nesting.leave() }
      :move_on(is_far) => opening += if is_far { 5 } else { 1 }
    }

    wanted = List.filled_by(21, index => index).first_where(index => {
      index > opening and declared.any(kinds => kinds.has(tokens[index].character))
    })

    expect always_asked.first_after(opening, tokens, nesting) == wanted
    if step is :move_on(_) {
      expect seldom_asked.first_after(opening, tokens, nesting) == wanted
    }
  }
}
