// Builds an order from the front, and backs up at a dead end. Given the steps, it tries every order
// that the rules can tell apart, so it can show that there's none.
import ./cards { Card, conflicts, same_lead_in }
import ./rules { Rule }
import ./stock { Stock }

pub type Outcome = found | exhausted | out_of_steps

// The search at one position: where the next card to try is, and the kinds that have been tried.
data Frame { next: Int, tried: Set<Int> = Set() }

// The placed cards are at the front of `order`, and those before `start` stay there. The others are
// tried in the order they lie in.
pub fn search(edit order: List<Card>, start: Size, rules: [Rule], steps: Int) -> Outcome {
  claim is_permutation(order, old order) and same_lead_in(order, old order, start)

  var stock = Stock(order, start, rules), earlier = List<Frame>(), frame = Frame { next: start }
  for _ in 0..steps {
    invariant same_lead_in(order, old order, start)
    invariant frame.next >= start and every paused in earlier { paused.next > start }

    at = start + earlier.size
    if at == order.size { return :found }

    if frame.next == order.size {
      frame = earlier.pop() else return :exhausted
      put_back(edit order, edit stock, at - 1, frame.next - 1)
      continue
    }

    from = frame.next
    frame.next += 1
    if not frame.tried.add(order[from].kind) { continue }

    stock.remove(order[from])
    order.swap(at, from)
    if may_lead_on(order[..=at], stock, rules) {
      earlier.push(replace(edit frame, Frame { next: at + 1 }))
    } else {
      put_back(edit order, edit stock, at, from)
    }
  }

  :out_of_steps
}

fn may_lead_on(placed: [Card], stock: Stock, rules: [Rule]) -> Bool {
  conflicts(placed, placed.size - 1, rules) == 0 and stock.doomed_rule(placed, rules) is none
}

fn put_back(edit order: List<Card>, edit stock: Stock, at: Int, from: Int) {
  stock.add(order[at])
  order.swap(at, from)
}
