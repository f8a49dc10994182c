import ../gullies
import ./staging { to_back, to_belly }

const brink = gullies.all[0].course
const tail = Deed.wriggle(to_back(:tail))

// What comes back in The Brink, if these deeds were saved.
fn deeds_back(deeds: [Deed]) -> List<Deed> { bring_back(brink, json.encode(Kept { deeds })).deeds }

test "an attempt is saved as its deeds, and comes back with each turn" {
  var attempt = Attempt(brink)
  _ = attempt.wriggle(to_back(:tail))
  expect attempt.add(:restart)
  text = `{"deeds":[{"wriggle":{"part":"tail","way":"to_back"}},"restart"]}`
  expect attempt.to_keep() == text and bring_back(brink, text) == attempt
  expect attempt.turns.map(turn => turn.wriggles) == [0, 1, 0]
}

test "what couldn't have been played is dropped whole" {
  refused = Deed.wriggle(to_belly(:tail))
  expect deeds_back([tail, refused]) == [tail, refused]
  expect deeds_back([refused, tail]) == [] and deeds_back([tail, refused, refused]) == []
  expect deeds_back([:restart, tail]) == [] and deeds_back([tail, :restart, :restart]) == []

  // The rules would allow this move, but play has stopped by then.
  expect deeds_back([tail, tail, tail, :wriggle(to_back(:front_leg))]) == []
}

test "one that ends at home is dropped, but not one that was restarted from there" {
  expect deeds_back([tail, tail, tail]) == []
  expect deeds_back([tail, tail, tail, :restart]).size == 4
}

test "what can't be read is dropped" {
  text = each("", "null", "[]", `{"deeds":[{"wriggle":{"part":"wing","way":"to_back"}}]}`, `{"de`)
  expect bring_back(brink, text) == Attempt(brink)
}

test "every step of a long attempt can be taken back" {
  var deeds = List<Deed>()
  for _ in 0..600 { deeds.extend([tail, :restart]) }
  var attempt = bring_back(brink, json.encode(Kept { deeds }))
  for _ in deeds { expect attempt.take_back() }
  expect not attempt.take_back()
}
