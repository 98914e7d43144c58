// Why nobody loses more by an agreement than its limit.
part of waterfall

// What the first `count` creditors lose between them.
spec fn total_loss(
  liens: [Lien],
  agreements: [Agreement],
  at: Int,
  price: Amount,
  count: Int,
) -> Int {
  claim result >= 0
  claim every who in 0..count { loss(liens, agreements, at, price, who) <= result }

  if count <= 0 { return 0 }
  total_loss(liens, agreements, at, price, count - 1)
    + loss(liens, agreements, at, price, count - 1)
}

// A later agreement can pass a loss from one of its creditors to the other, but can't add to it.
proof fn total_loss_is_within_the_limit(
  liens: [Lien],
  agreements: [Agreement],
  at: Int,
  price: Amount,
) {
  require are_among(agreements, liens.size), 0 <= at < agreements.size

  claim if agreements[at].limit is some(limit) {
    total_loss(liens, agreements, at, price, liens.size) <= limit.units
  }

  end = agreements.size - 1
  if at == end {
    only_the_signer_loses(liens, agreements, at, price, liens.size)
  } else {
    total_loss_is_within_the_limit(liens, agreements[..end], at, price)
    only_two_losses_change(liens, agreements, at, price, liens.size)
  }
}

proof fn only_the_signer_loses(
  liens: [Lien],
  agreements: [Agreement],
  at: Int,
  price: Amount,
  count: Int,
) {
  require are_among(agreements, liens.size), 0 <= at, at == agreements.size - 1

  spec signer = agreements[at].yielder
  claim total_loss(liens, agreements, at, price, count)
    == if signer < count { loss(liens, agreements, at, price, signer) } else { 0 }

  if count > 0 {
    only_the_signer_loses(liens, agreements, at, price, count - 1)
  }
}

proof fn only_two_losses_change(
  liens: [Lien],
  agreements: [Agreement],
  at: Int,
  price: Amount,
  count: Int,
) {
  require 0 <= at < agreements.size - 1

  spec last = agreements[agreements.size - 1]
  spec earlier = agreements[..agreements.size - 1]
  spec to_yielder =
    loss(liens, agreements, at, price, last.yielder) - loss(liens, earlier, at, price, last.yielder)
  spec to_lifted =
    loss(liens, agreements, at, price, last.lifted) - loss(liens, earlier, at, price, last.lifted)
  claim total_loss(liens, agreements, at, price, count)
    == total_loss(liens, earlier, at, price, count)
      + (if last.yielder < count { to_yielder } else { 0 })
      + (if last.lifted < count { to_lifted } else { 0 })

  if count > 0 {
    only_two_losses_change(liens, agreements, at, price, count - 1)
  }
}
