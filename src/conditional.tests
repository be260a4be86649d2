import csv
import ./lists { accepted, affordable, full_rotation }
import ./model { Study, factor_names }
import ./parse { parse }
import ./plan { Plan }
import ./session

type Pick = Int where 0 <= it < 1000

// Which of those factors a heading names.
type Named = [Bool; 5]

// What a heading says, as in ["f0 = x", "form = 1"].
type Terms = List<Text>

fn terms_of(levels: [Text], named: Named) -> Terms {
  [0, 1, 2, 3, 4].filter(at => named[at]).map(at => "{factor_names[at]} = {levels[at]}")
}

fn fits(terms: Terms, levels: [Text]) -> Bool {
  own = terms_of(levels, [true; 5])
  terms.all(term => own.has(term))
}

// An added heading takes each level from any trial, so it may be one that the nesting rules out.
data Added { named: Named, from: [Pick; 5] }

// Starts from headings that share out the trials, and then may drop one and add another.
fn headings_for(trials: [List<Text>], named: Named, dropped: Pick?, added: Added?) -> List<Terms> {
  var headings = Set.of(trials.map(levels => terms_of(levels, named))).keys()
  if dropped is some(pick) { _ = headings.remove(pick % headings.size) }
  if added is some(extra) {
    levels = List.filled_by(5, at => copy trials[extra.from[at] % trials.size][at])
    _ = headings.push_unique(terms_of(levels, extra.named))
  }

  headings.filter(terms => not terms.is_empty())
}

test "a design is refused just if a trial of its rotation doesn't fit one column" (
  drawn: Study,
  named: Named,
  dropped: Pick?,
  added: Added?,
) {
  study = accepted(affordable(drawn, 1000))
  trials = full_rotation(study).flat_map(rows => rows.map(row => row.cells()))
  headings = headings_for(trials, named, dropped, added)
  if headings.is_empty() { return }

  cells = headings.map(terms => terms.join(" and "))
  text = "face,p when {cells.join(",p when ")}\nf1,{cells.join(",")}"
  is_sound = trials.all(levels => headings.count(terms => fits(terms, levels)) == 1)
  plan = Plan(parse(study.design() + "within face from t", _ => text)) catch BadTable(bad) {
    // Every trial with the levels that the message names is at fault, and there is one.
    blamed = bad.message.cut_text("the trials with ").1 else panic("a refusal names levels")
    terms: Terms = blamed.cut(':').0.split_text(" and ").map(term => "{term}")
    at_fault = trials.filter(levels => fits(terms, levels))
    expect not at_fault.is_empty()
    expect at_fault.all(levels => headings.count(own => fits(own, levels)) != 1)
    return
  }

  expect is_sound
  for participant in 1..=plan.rotation_size {
    list = session.to_csv(plan.design, participant, session.make(plan, participant, 1, 1))
    for row in csv.rows(list, ',')[1..] {
      expect fits(row[9].split_text(" and ").map(term => "{term}"), row[3..8])
    }
  }
}
