// Chooses which dishes are cooked early, when some of them don't keep. It's a short search, and
// needn't find the best choice. Times are in seconds from now.
import ./dish { Dish, Name }
import ./schedule { Schedule }
import ./serving { Serving }

// A try takes time by the square of the number of dishes, so a full rack gets only three.
const max_tries = 24
const max_work = 3 * 100 * 100

// A dish that used up all of its `keeps` would really be stale if it were done a second early. So
// it leaves this much, if that only delays dishes that are late anyway.
const stale_margin = 90

// A dish that has a serving time. It can't start before `soonest`, even if no other is waiting.
pub data Wish { dish: Dish, length: Int, serve_in: Int, soonest: Int }

fn Wish.soonest_end(self) -> Int { @soonest + @length }

fn with_margin(wish: Wish) -> Wish {
  keeps = wish.dish.keeps else return wish
  safe_end = wish.serve_in - max(keeps - stale_margin, 0)
  Wish { ..wish, soonest: max(wish.soonest, safe_end - wish.length) }
}

// When each dish should start, by the best sequence that the search finds.
pub fn starts(inside: Schedule, serving: Serving, wishes: [Wish]) -> Map<Name, Int> {
  require not wishes.is_empty()

  ends = search(inside, serving, wishes)
  tightest = positions(wishes).map(at => ends[at] - wishes[at].length)
  safer_ends = book_forward(inside, wishes.map(with_margin), tightest)

  // Each dish is then put off for as long as its serving time and those that follow it allow.
  deadlines = List.filled_by(wishes.size, at => {
    if ends[at] > wishes[at].serve_in { safer_ends[at] } else { wishes[at].serve_in }
  })

  latest = book_backward(wishes, ends, deadlines)
  Map.of_pairs(List.filled_by(wishes.size, at => (wishes[at].dish.name, latest[at])))
}

// Returns when each dish would be done, in the best sequence that it finds. At first the dishes
// that can wait go first. Any that would then have to start too soon moves toward the end for the
// next try.
fn search(inside: Schedule, serving: Serving, wishes: [Wish]) -> List<Int> {
  deadlines = wishes.map(wish => max(wish.serve_in, wish.soonest_end()))
  var ranks = wishes.map(first_rank), tries = List<List<Int>>()
  for _ in 0..min(max_tries, max_work.ceil_div(wishes.size * wishes.size)) {
    wanted = book_backward(wishes, ranks, deadlines)
    tries.push(book_forward(inside, wishes, wanted))

    too_soon = positions(wishes).filter(at => wanted[at] < wishes[at].soonest)
    if too_soon.is_empty() { break }
    for at in too_soon {
      ranks[at] = max(ranks[at], wishes[at].soonest_end()) + wishes[at].soonest - wanted[at]
    }
  }

  tries.min_by(ends => positions(wishes).sum(at => serving.cost(wishes[at].dish.name, ends[at])))
    else panic("there's at least one try")
}

// The moment from which the dish would be fit to serve. With no `keeps`, it's before any other's.
fn first_rank(wish: Wish) -> Int {
  wish.serve_in - (wish.dish.keeps else (2 * dish.max_seconds))
}

// Each dish takes the last stay that meets its deadline, however early that is, and the highest
// rank chooses first. Returns their starts.
fn book_backward(wishes: [Wish], ranks: [Int], deadlines: [Int]) -> List<Int> {
  var mirrored = Schedule(), wanted = List.filled(wishes.size, 0)
  for at in positions(wishes).sorted_by(at => -ranks[at]) {
    wish = wishes[at]
    wanted[at] = -mirrored.book(wish.dish, -deadlines[at], wish.length) - wish.length
  }

  wanted
}

// Returns when each dish would be done, if none started too soon and so some held up the rest.
fn book_forward(inside: Schedule, wishes: [Wish], wanted: [Int]) -> List<Int> {
  var schedule = copy inside, ends = List.filled(wishes.size, 0)
  for at in positions(wishes).sorted_by(at => wanted[at]) {
    wish = wishes[at]
    ends[at] = schedule.book(wish.dish, max(wanted[at], wish.soonest), wish.length) + wish.length
  }

  ends
}

fn positions(wishes: [Wish]) -> List<Int> { List.filled_by(wishes.size, at => at) }
