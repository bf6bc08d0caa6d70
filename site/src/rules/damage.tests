import ./helpers { compared, keel_graded, repaired, signed }
import ./log { Entry }
import ./survey { Survey }

fn keel(then: Grade?, now: Grade?, earlier: List<Entry> = []) -> Text {
  departure = then.map(grade => keel_graded(grade)) else Survey {}
  back = now.map(grade => keel_graded(grade)) else Survey {}
  finding = judge_part(compared(departure, back, earlier: earlier), :keel)
  "{finding.verdict.label} {finding.amount()}"
}

// The keel's price is 4,000, so its three grades of damage cost 600, 1,600 and 4,000 before age.
test "new damage is charged in full, and worsened damage by the difference" {
  expect keel(:sound, :light) == "New damage 504.00"
  expect keel(:wear, :moderate) == "New damage 1344.00"
  expect keel(:light, :moderate) == "Worsened 840.00"
  expect keel(:moderate, :severe) == "Worsened 2016.00"
}

test "wear is free, and so is a part that's no worse" {
  expect keel(:sound, :wear) == "Ordinary wear 0.00"
  expect keel(:wear, :wear) == "In order 0.00"
  expect keel(:severe, :sound) == "In order 0.00"
  expect keel(:moderate, :moderate) == "Already recorded 0.00"
  expect keel(:moderate, :light) == "Already recorded 0.00"
}

test "a part has to be examined both times" {
  expect keel(none, :severe) == "Not checked at departure 0.00"
  expect keel(none, :severe, earlier: [signed(keel_graded(:sound))])
    == "Not checked at departure 0.00"
  expect keel(:sound, none) == "Not examined 0.00"
}

test "old damage that the departure overlooked isn't charged, unless it had been repaired" {
  grounding = signed(keel_graded(:moderate))
  expect keel(:sound, :moderate, earlier: [grounding]) == "Already recorded 0.00"
  expect keel(:sound, :severe, earlier: [grounding]) == "Worsened 2016.00"
  expect keel(:sound, :moderate, earlier: [grounding, repaired(:keel)]) == "New damage 1344.00"
}

test "a part that has just been renewed is charged at its whole price" {
  expect keel(:sound, :severe, earlier: [repaired(:keel, is_renewal: true)]) == "New damage 4000.00"
}
