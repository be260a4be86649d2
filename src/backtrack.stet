// Builds an order from the front, and backs up at a dead end. Given the steps, it tries every order
// that the rules can tell apart, so it can show that there's none.
import ./cards { Card, conflicts }
import ./deck { Deck }
import ./rules { Rule }
import ./stock { Stock }

pub type Outcome = found | exhausted | out_of_steps

// The search at one position: where the next card to try is, and the kinds that have been tried.
data Frame { next: Int, tried: Set<Int> = Set() }

// The placed cards are at the front of the deck. The others are tried in the order they lie in.
pub fn search(edit deck: Deck, rules: [Rule], steps: Int) -> Outcome {
  claim deck.is_reordering_of(old deck)

  var stock = Stock(deck, rules), earlier = List<Frame>(), frame = Frame { next: 0 }
  for _ in 0..steps {
    at = earlier.size
    if at == deck.size() { return :found }

    if frame.next == deck.size() {
      frame = earlier.pop() else return :exhausted
      put_back(edit deck, edit stock, at - 1, frame.next - 1)
      continue
    }

    from = frame.next
    frame.next += 1
    card = deck.block()[from]
    if not frame.tried.add(card.kind) { continue }

    stock.remove(card)
    deck.swap(at, from)
    if may_lead_on(deck.front(at + 1), stock, rules) {
      earlier.push(replace(edit frame, Frame { next: at + 1 }))
    } else {
      put_back(edit deck, edit stock, at, from)
    }
  }

  :out_of_steps
}

fn may_lead_on(placed: [Card], stock: Stock, rules: [Rule]) -> Bool {
  conflicts(placed, placed.size - 1, rules) == 0 and stock.doomed_rule(placed, rules) is none
}

fn put_back(edit deck: Deck, edit stock: Stock, at: Int, from: Int) {
  stock.add(deck.block()[at])
  deck.swap(at, from)
}
