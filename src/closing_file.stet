// A closing as it's kept on disk. The file may have been edited by hand, so its agreements go by
// name, and all of it is entered again through Closing's own methods.
import json { Json }
import time
import ./closing { Closing, NameTaken, OverHalf, OwedTooMuch }
import ./costs { Charge, Cost, Rate }
import ./interest { Interest }
import ./money { Amount, Debt }
import ./sellers { SellerCount }
import ./waterfall { Agreement, Lien, Name }

data SavedCost { name: Name, amount: Debt? = none, percent: Rate? = none }

data SavedClaim {
  creditor: Name,
  amount: Debt,
  recorded: time.Date,
  per_day: Debt? = none,
  good_through: time.Date? = none,
}

data SavedAgreement { yielder: Name, lifted: Name, limit: Debt? = none }

data Saved {
  price: Amount? = none,
  closing_date: time.Date? = none,
  // Left out if there's one, so that such a closing is saved as it always was.
  sellers: SellerCount? = none,
  // Left out if there are none, so that a closing without costs is saved as it always was.
  costs: List<SavedCost>? = none,
  claims: List<SavedClaim>,
  agreements: List<SavedAgreement>,
}

Saved is Json { is_saved = true }

pub data Damaged { reason: LogLine }

pub fn encode(closing: Closing) -> Text {
  listed = closing.costs.map(cost => match cost.charge {
    :fixed(amount) => SavedCost { name: cost.name, amount }
    :percent(percent) => SavedCost { name: cost.name, percent }
  })

  claims = closing.liens.map(lien => SavedClaim {
    creditor: lien.creditor,
    amount: lien.amount,
    recorded: lien.recorded,
    per_day: lien.interest?.per_day,
    good_through: lien.interest?.good_through,
  })

  agreements = closing.agreements.map(each => SavedAgreement {
    yielder: closing.liens[each.yielder].creditor,
    lifted: closing.liens[each.lifted].creditor,
    limit: each.limit,
  })

  saved = Saved {
    price: closing.price,
    closing_date: closing.date,
    sellers: if closing.seller_count == 1 { none } else { closing.seller_count },
    costs: if listed.is_empty() { none } else { listed },
    claims,
    agreements,
  }

  json.pretty(json.encode(saved)) + "\n"
}

pub fn decode(bytes: [u8]) -> Closing {
  saved = json.decode_saved<Saved>(bytes) catch e { fail Damaged { reason: "{e}" } }
  var closing = Closing()
  closing.price = saved.price
  closing.seller_count = saved.sellers else 1
  closing.set_date(saved.closing_date) catch _ { panic("there are no claims yet") }
  for each in saved.claims {
    lien = Lien {
      creditor: each.creditor,
      amount: each.amount,
      recorded: each.recorded,
      interest: interest_of(each),
    }

    _ = closing.add_lien(lien) catch e {
      fail match e {
        NameTaken(_) => Damaged { reason: "two claims are named {each.creditor}" }
        OwedTooMuch(_) => Damaged { reason: "{each.creditor} is owed more than the largest amount" }
      }
    }
  }

  for each in saved.costs else [] {
    cost = Cost { name: each.name, charge: charge_of(each) }
    closing.add_cost(cost) catch e {
      fail match e {
        NameTaken(_) => Damaged { reason: "a cost has the name {each.name}, which is taken" }
        OverHalf(_) => Damaged { reason: "the percentages come to more than 50%" }
      }
    }
  }

  for each in saved.agreements {
    (yielder, lifted) = (position(closing, each.yielder), position(closing, each.lifted))
    if yielder == lifted {
      fail Damaged { reason: "{each.yielder} has an agreement with itself" }
    }

    closing.draft(Agreement { yielder, lifted, limit: each.limit })
  }

  closing
}

fn interest_of(saved: SavedClaim) -> Interest? {
  match (saved.per_day, saved.good_through) {
    (some(per_day), some(good_through)) => Interest { per_day, good_through }
    (none, none) => none
    else => fail Damaged {
      reason: "{saved.creditor} needs both per_day and good_through, or neither",
    }
  }
}

fn charge_of(cost: SavedCost) -> Charge {
  match (cost.amount, cost.percent) {
    (some(amount), none) => :fixed(amount)
    (none, some(rate)) => :percent(rate)
    else => fail Damaged { reason: "{cost.name} needs either an amount or a percent" }
  }
}

fn position(closing: Closing, name: Str) -> Size {
  closing.find_creditor(name)
    else fail Damaged { reason: "an agreement names {name}, who has no claim" }
}
