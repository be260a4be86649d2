// Counts the cards that are still to be placed, to see early that they can't all fit.
import ./cards { Card, first_and_second, first_only, free, second_only }
import ./deck { Deck }
import ./rules { Rule }

// For each rule, the number of cards left in each of its classes.
pub type Stock { counts: List<List<Int>>, size: Int = 0 }

// It starts with the whole block. A class that only the lead-in has gets a count of 0.
pub fn Stock.new(deck: Deck, rules: [Rule]) -> Stock {
  all = deck.front(deck.size())
  var stock = Stock {
    counts: List.filled_by(rules.size, rule => List.filled(highest_class(all, rule) + 1, 0)),
  }

  for card in deck.block() { stock.add(card) }
  stock
}

fn highest_class(all: [Card], rule: Int) -> Int {
  var highest = first_and_second
  for card in all { highest = max(highest, card.classes[rule]) }
  highest
}

pub fn Stock.add(edit self, card: Card) {
  for rule, class in card.classes { @counts[rule][class] += 1 }
  @size += 1
}

pub fn Stock.remove(edit self, card: Card) {
  for rule, class in card.classes { @counts[rule][class] -= 1 }
  @size -= 1
}

// The position of a rule that the stock must break, whatever its order after the placed cards.
// This may miss one, but mustn't name one wrongly, since the user may be told that no order exists.
pub fn Stock.doomed_rule(self, placed: [Card], rules: [Rule]) -> Int? {
  for index, rule in rules {
    has_room = match rule.limit {
      :run(most, _) => @has_room_for_runs(placed, index, most)
      :gap(least, _) => @has_room_for_gaps(placed, index, least)
      :ban(_, _) => @has_room_for_ban(placed, index)
    }

    if not has_room { return index }
  }

  none
}

// The other cards can split a class into at most one more run than there are of them.
fn Stock.has_room_for_runs(self, placed: [Card], rule: Int, most: Int) -> Bool {
  for class, count in @counts[rule] {
    if class == free or count == 0 { continue }
    runs = @size - count + 1
    if count + cards.run_at_end(placed, rule, class, most) > i128(most) * runs { return false }
  }

  true
}

fn Stock.has_room_for_gaps(self, placed: [Card], rule: Int, least: Int) -> Bool {
  counts = @counts[rule]
  recent = placed.last_items(least)
  for at, card in recent {
    class = card.classes[rule]
    wait = least - (recent.size - 1 - at)
    if class != free and counts[class] > 0 and wait + span(counts[class], least) > @size {
      return false
    }
  }

  // The largest classes can't all start in the first position.
  limited = counts[free + 1..]
  largest = limited.max() else return true
  largest == 0 or limited.count(count => count == largest) - 1 + span(largest, least) <= @size
}

// The fewest positions from the first of these cards to the last.
fn span(count: Int, gap: Int) -> i128 { i128(count - 1) * gap + count }

// Once a ban's first kind has come, only a free card lets its second kind come again.
fn Stock.has_room_for_ban(self, placed: [Card], rule: Int) -> Bool {
  counts = @counts[rule]
  if placed.last() is some(last) and [first_only, first_and_second].has(last.classes[rule]) {
    counts[first_and_second] <= counts[free] and (counts[second_only] == 0 or counts[free] > 0)
  } else {
    counts[first_and_second] <= counts[free] + 1
  }
}
