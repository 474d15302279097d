// Proposes which immovable floats keep their printed places, if they can't all.
import ./moves { Id, place_of }
import ./program { Program }

// Some groups that stand in the printed order already, and where the last but one of them is.
data Company { floats: Int = 0, others: Int = 0, strayed: Int = 0, previous: Size? = none }

// Of two that are equally large, the better has the floats that are nearer to where they belong.
fn Company.worth(self) -> (Int, Int, Int) { (@floats, @others, -@strayed) }

// As many as are in the printed order, and of those the ones that let the most other groups stay.
pub fn floats_to_keep(printed: Program, street: [Id], accepted: [Id], sent: [Id]) -> List<Id> {
  // An immovable float's escorts belong beside it whether it's blocked or not, so they get no say.
  line = street.filter(id => {
    follows_float =
      printed.float_of(id) is some(float) and (printed.is_immovable(float) or accepted.has(float))
    not (follows_float or accepted.has(id) or sent.has(id))
  })

  wanted = street.sorted_by(id => printed.place(id))
  ranks = line.map(id => printed.place(id))

  // The best company that ends with each group in the line.
  var endings = List<Company>()
  for at, id in line {
    previous = best_of(endings, earlier => ranks[earlier] < ranks[at])
    var company = Company {}
    if previous is some(end) { company = Company { ..endings[end], previous } }
    if printed.is_immovable(id) {
      company.floats += 1
      company.strayed += (Int(place_of(street, id)) - place_of(wanted, id)).abs()
    } else {
      company.others += 1
    }

    endings.push(company)
  }

  var kept = List<Id>(), next = best_of(endings, _ => true)
  while next is some(at) {
    if printed.is_immovable(line[at]) { kept.push(line[at]) }
    next = endings[at].previous
  }

  kept
}

fn best_of(endings: [Company], fits: fn(Size) -> Bool) -> Size? {
  var best: Size? = none
  for at, company in endings {
    if not fits(at) { continue }
    if best is some(end) and company.worth() <= endings[end].worth() { continue }
    best = at
  }

  best
}
