test "trust adds up, and opposite answers cancel" {
  expect Tally {}.verdict() == :unknown
  expect Tally { malicious: 99 }.verdict() == :suspicious
  expect Tally { malicious: 100 }.verdict() == :malicious
  expect Tally { malicious: 100, harmless: 100 }.verdict() == :unknown
  expect Tally { harmless: 99 }.verdict() == :unknown
  expect Tally { harmless: 100 }.verdict() == :harmless
}

test "a missing answer keeps an indicator from being harmless, unless it's outweighed" {
  expect Tally { harmless: 100, lost: 1 }.verdict() == :unknown
  expect Tally { harmless: 100, awaited: 1 }.verdict() == :unknown
  expect Tally { harmless: 200, lost: 100 }.verdict() == :harmless
}

test "a verdict is settled once the awaited answers can't change it" {
  expect Tally { malicious: 150, awaited: 50 }.is_settled()
  expect not Tally { malicious: 150, awaited: 51 }.is_settled()
  expect Tally { harmless: 50, awaited: 40 }.is_settled()
  expect Tally { lost: 500 }.is_settled()
}

test "only a trusted enough source can settle a verdict alone" {
  expect Tally { awaited: 250 }.could_be_settled_by(200)
  expect not Tally { awaited: 250 }.could_be_settled_by(50)
}

test "a case is harmless only if all of its indicators are" {
  expect of_case([], has_unread_link: false) == :unknown
  expect of_case([:harmless, :unknown], has_unread_link: false) == :unknown
  expect of_case([:unknown, :suspicious, :harmless], has_unread_link: false) == :suspicious
  expect of_case([:harmless, :harmless], has_unread_link: false) == :harmless
}
