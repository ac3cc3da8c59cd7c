// For claims about work that's dealt out in turn to several hands, which run on different cores.

// What one hand gets of the first `count` items.
pub spec fn dealt(count: Int, hand: Int, hands: Int, amount: fn(Int) -> Int) -> Int {
  decreases max(count, 0)

  if count <= 0 or hands <= 0 { return 0 }
  dealt(count - 1, hand, hands, amount)
    + if (count - 1) % hands == hand { amount(count - 1) } else { 0 }
}

pub proof fn all_is_dealt(count: Int, hands: Int, amount: fn(Int) -> Int) {
  require count >= 0, hands > 0
  decreases count

  claim range_list(0, hands).sum(hand => dealt(count, hand, hands, amount))
    == range_list(0, count).sum(item => amount(item))

  if count > 0 {
    all_is_dealt(count - 1, hands, amount)
    one_hand_gets_it(count - 1, hands, hands, amount)
  }
}

proof fn one_hand_gets_it(item: Int, first: Int, hands: Int, amount: fn(Int) -> Int) {
  require item >= 0, hands > 0, first >= 0
  decreases first

  claim range_list(0, first).sum(hand => dealt(item + 1, hand, hands, amount))
    == range_list(0, first).sum(hand => dealt(item, hand, hands, amount))
      + if item % hands < first { amount(item) } else { 0 }

  if first > 0 { one_hand_gets_it(item, first - 1, hands, amount) }
}

pub proof fn hands_have_all<T>(parts: [T], count: Int, held: fn(T) -> Int, amount: fn(Int) -> Int) {
  require count >= 0, parts.size > 0
  require every hand, part in parts { held(part) <= dealt(count, hand, parts.size, amount) }

  claim parts.sum(held) <= range_list(0, count).sum(item => amount(item))
  claim (any hand, part in parts { held(part) < dealt(count, hand, parts.size, amount) })
    or parts.sum(held) == range_list(0, count).sum(item => amount(item))

  all_is_dealt(count, parts.size, amount)
  first_hands_have_theirs(parts, parts.size, count, held, amount)
}

proof fn first_hands_have_theirs<T>(
  parts: [T],
  first: Int,
  count: Int,
  held: fn(T) -> Int,
  amount: fn(Int) -> Int,
) {
  spec due = range_list(0, first).sum(hand => dealt(count, hand, parts.size, amount))

  require 0 <= first <= parts.size,
    every hand, part in parts { held(part) <= dealt(count, hand, parts.size, amount) }
  decreases first

  claim parts[..first].sum(held) <= due
  claim (any hand, part in parts { held(part) < dealt(count, hand, parts.size, amount) })
    or parts[..first].sum(held) == due

  if first > 0 {
    first_hands_have_theirs(parts, first - 1, count, held, amount)
  }
}
