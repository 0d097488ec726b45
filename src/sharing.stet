// The arithmetic of matching: who gets the gift meals, and which gifts they come from.
import ./rows { Request }

fn is_waiting(request: Request) -> Bool { request.covered < request.asked }

// Hands out up to `available` meals among the requests in `line`, and returns them as they then
// are.
pub fn share_out(line: [Request], available: Size) -> List<Request> {
  claim result.size == line.size
  claim every i in 0..line.size {
    result[i].asked == line[i].asked and line[i].covered <= result[i].covered <= line[i].asked
  }

  // No meal is made up, and none is held back while someone is waiting.
  spec handed_out = result.sum(it => Int(it.covered)) - line.sum(it => Int(it.covered))
  claim handed_out <= available
  claim if available == 0 { result == line }
  claim handed_out == available or every it in result { it.covered == it.asked }

  // Whoever got a meal is at most one ahead of anyone who's still waiting, and only of those who
  // are behind them in line.
  claim every i in 0..line.size {
    every j in 0..line.size {
      if result[i].covered > line[i].covered and result[j].covered < result[j].asked {
        result[i].covered <= result[j].covered + (if i < j { 1 } else { 0 })
      }
    }
  }

  // Nobody who asked is left with nothing while a neighbor is handed a second meal.
  claim if any it in result { it.asked > 0 and it.covered == 0 } {
    every i in 0..line.size { result[i].covered <= max(1, line[i].covered) }
  }

  var requests: List<Request> = copy line
  for _ in 0..available {
    next = next_in_line(requests) else break
    requests[next] = Request { ..requests[next], covered: requests[next].covered + 1 }
  }

  requests
}

// Of the requests that are still waiting, returns the first that has the fewest meals covered.
fn next_in_line(line: [Request]) -> Size? {
  var best: Size? = none
  for i, request in line {
    if not is_waiting(request) { continue }
    if best is some(earlier) and line[earlier].covered <= request.covered { continue }
    best = i
  }

  best
}

// `unused` has the meals that are left in each gift, from the oldest. Returns how many to take from
// each, so as to have `wanted` in all.
pub fn draw_oldest_first(unused: [Size], wanted: Size) -> List<Size> {
  claim result.size == unused.size
  claim every i in 0..unused.size { result[i] <= unused[i] }
  claim result.sum() == min(wanted, unused.sum())
  claim if wanted >= unused.sum() {
    every i in 0..unused.size { result[i] == unused[i] }
  }

  // A gift is only touched once every older one is used up.
  claim every newer in 0..unused.size {
    every older in 0..newer { result[newer] == 0 or result[older] == unused[older] }
  }

  var drawn = List<Size>(), still_wanted = wanted
  for meals in unused {
    taken = min(meals, still_wanted)
    drawn.push(taken)
    still_wanted -= taken
  }

  drawn
}
