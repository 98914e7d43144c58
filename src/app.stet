// The state of the interface, and what the officer can do to it. There are no ports here.
import time
import ./agreement_list
import ./closing { Closing, NameTaken, OverHalf, OwedTooMuch, RestedOn }
import ./forms { CostForm, LienForm, LiftForm, RangeForm, Refusal }
import ./ladder_row { Row }
import ./money { Amount }
import ./price_range { PriceRange }
import ./sellers { SellerCount }

// What has the keyboard, if the main screen doesn't.
pub type Prompt =
  | price(Text)
  | date(Text)
  | sellers(Text)
  | cost(CostForm)
  | lien(LienForm)
  | lift(LiftForm)
  | limit(agreement: Size, typed: Text)
  | range(RangeForm)

pub type Notice = done(Text) | refused(Text)

pub data App {
  closing: Closing = Closing(),
  // What the closing was before each change, for undo.
  earlier: List<Frozen<Closing>> = [],
  // The selected position in the ladder's rows, and in the agreements.
  row: Size = 0,
  agreement: Size = 0,
  // The prices that are being compared, or none while the ladder is shown.
  range: PriceRange? = none,
  prompt: Prompt? = none,
  // What came of the last key.
  notice: Notice? = none,
  // Why the closing isn't on disk, if it isn't.
  save_failure: Text? = none,
  // The files in which this sitting has kept outside edits to closing.json.
  kept_copies: List<Text> = [],
  // A list of agreements that's waiting for main to save it.
  list_to_save: Text? = none,
  // Why the list on disk can't be relied on, if it can't.
  list_warning: Text? = none,
}

// Every change to the closing goes through here, so that it can be undone.
fn App.adopt(edit self, take changed: Closing) {
  if changed != @closing { @earlier.push(Frozen.of(replace(edit @closing, changed))) }
}

pub fn App.undo(edit self) {
  previous = @earlier.pop() else return @refuse("There's nothing to undo.")
  @closing = previous.value
  @notice = :done("Undid the last change.")
}

// The closing as it was when the sitting began, which is as far back as undo goes.
pub fn App.as_opened(self) -> Closing {
  if @earlier.first() is some(first) { first.value } else { @closing }
}

pub fn App.selected_row(self) -> Row { Row.at(@row, @closing) }

fn App.select(edit self, row: Row) { @row = row.position(@closing) }

// None if there's no such rung, as when there are no claims.
fn App.creditor_on(self, rung: Size) -> Size? { @closing.ladder().rungs.get(rung)?.who }

fn App.select_creditor(edit self, who: Size) {
  first =
    @closing.ladder().rungs.find_where(rung => rung.who == who) else panic("each claim has a rung")
  @select(:rung(first))
}

pub fn App.start_correcting(edit self) {
  match @selected_row() {
    :cost(at) => @prompt = :cost(CostForm.correcting(at, @closing.costs[at]))
    :rung(at) => {
      who = @creditor_on(at) else return
      @prompt = :lien(LienForm.correcting(who, @closing.liens[who]))
    }
  }
}

pub fn App.remove_selected(edit self) {
  match @selected_row() {
    :cost(at) => @remove_cost(at)
    :rung(at) => @remove_claim(@creditor_on(at) else return)
  }
}

fn App.remove_cost(edit self, at: Size) {
  @notice = :done("Removed {@closing.costs[at].name}. Press u to undo that.")

  var changed = copy @closing
  changed.remove_cost(at)
  @adopt(changed)
}

fn App.remove_claim(edit self, who: Size) {
  signed = @closing.agreements.count(each => each.involves(who))
  along = if signed > 0 { ", with its {signed.with_noun("agreement", "agreements")}" } else { "" }
  @notice = :done("Removed {@closing.name(who)}{along}. Press u to undo that.")

  var changed = copy @closing
  changed.remove_lien(who)
  @adopt(changed)
}

pub fn App.start_lifting(edit self) {
  :rung(rung) = @selected_row()
    else return @refuse("A cost can't be lifted. Costs are paid first, in the order entered.")
  lifted = @creditor_on(rung) else return
  if not @closing.contradictions().is_empty() { return @refuse("Settle the contradiction first.") }

  above = @closing.ladder().creditors_above(rung)
  if above.is_empty() { return @refuse("No other creditor is above that rung.") }
  @prompt = :lift(LiftForm { lifted, choice: above.size - 1, above })
}

pub fn App.start_limiting(edit self) {
  if @closing.obstacle(@agreement) is some(later) { return @refuse(rests_on(later, @agreement)) }
  limit = @closing.agreements[@agreement].limit
  @prompt = :limit(@agreement, limit.map(amount => money.figure(amount)) else "")
}

pub fn App.withdraw(edit self) {
  var changed = copy @closing
  changed.withdraw(@agreement) catch e { return @refuse(rests_on(e.later, @agreement)) }
  @adopt(changed)
  @notice = :done("Withdrew agreement {@agreement + 1}.")
}

fn rests_on(later: Size, earlier: Size) -> Text {
  "Withdraw agreement {later + 1} first. It rests on agreement {earlier + 1}, so a change there could reach a third creditor."
}

pub fn App.start_comparing(edit self) {
  price = @closing.price else return @refuse("Press p to enter the expected price first.")
  @range = PriceRange.around(price)
}

pub fn App.start_choosing_range(edit self, range: PriceRange) {
  @prompt = :range(RangeForm { low: money.figure(range.low), high: money.figure(range.high) })
}

pub fn App.request_list(edit self) {
  @list_to_save = agreement_list.write(@closing) catch refusal { return @refuse(refusal.message) }
}

pub fn App.refuse(edit self, why: Str) { @notice = :refused(why) }

// Acts on the prompt's answer. If that's refused, the prompt stays open and says why.
pub fn App.submit(edit self) {
  prompt = @prompt else return
  @answer(prompt) catch refusal { return @refuse(refusal.message) }
  @prompt = none
}

fn App.answer(edit self, prompt: Prompt) {
  match prompt {
    :price(typed) => @set_price(forms.read_amount(typed, "price"))
    :date(typed) => @set_date(forms.read_closing_date(typed))
    :sellers(typed) => @set_seller_count(forms.read_seller_count(typed))
    :cost(form) => @enter_cost(form)
    :lien(form) => @enter_lien(form)
    :range(form) => @range = form.read()
    :lift(form) => @lift(form)
    :limit(at, typed) => @adopt(limited(@closing, at, typed))
  }
}

fn App.set_price(edit self, price: Amount) {
  var changed = copy @closing
  changed.price = price
  @adopt(changed)
  if @range is not none { @range = PriceRange.around(price) }
}

fn App.set_date(edit self, date: time.Date?) {
  var changed = copy @closing
  changed.set_date(date) catch excess { fail owed_too_much(excess) }
  if date is none and @closing.date is not none { @notice = :done("Cleared the closing date.") }
  @adopt(changed)
}

fn App.set_seller_count(edit self, count: SellerCount) {
  var changed = copy @closing
  changed.seller_count = count
  @adopt(changed)

  // With no price, or under a contradiction, there are no rows to show the change.
  @notice = :done("This closing has {count.with_noun("seller", "sellers")}.")
}

fn App.lift(edit self, form: LiftForm) {
  @adopt(lifted(@closing, form))
  @agreement = @closing.agreements.size - 1
  @select_creditor(form.lifted)
  @notice = :done(
    "Drafted agreement {@agreement + 1}, for {@closing.name(form.above[form.choice])} to sign."
  )
}

// Returns the closing as it would be with the form's agreement.
pub fn lifted(closing: Closing, form: LiftForm) -> Closing {
  var drafted = copy closing
  drafted.draft(form.read())
  if drafted.contradictions().is_empty() and drafted.ladder().is_needed.last() == false {
    fail Refusal { message: "That much is ahead already, so no agreement is needed." }
  }

  drafted
}

// Returns the closing as it would be with this limit on that agreement.
pub fn limited(closing: Closing, at: Size, typed: Str) -> Closing {
  var changed = copy closing
  changed.set_limit(at, forms.read_limit(typed)) catch RestedOn(e) {
    fail Refusal { message: rests_on(e.later, at) }
  }

  changed
}

fn App.enter_cost(edit self, form: CostForm) {
  cost = form.read()
  var changed = copy @closing
  {
    if form.replaces is some(at) { changed.replace_cost(at, cost) } else { changed.add_cost(cost) }
  } catch e {
    fail match e {
      NameTaken(_) => name_taken("A claim or another cost")
      OverHalf(_) => forms.over_half()
    }
  }

  @select(:cost(form.replaces else @closing.costs.size))
  @adopt(changed)
}

fn name_taken(holder: Str) -> Refusal {
  Refusal { message: "{holder} has that name. Add a word to tell them apart." }
}

fn owed_too_much(excess: OwedTooMuch) -> Refusal {
  Refusal {
    message: "With interest, {excess.creditor} would be owed more than {money.dollars(money.most)}.",
  }
}

fn App.enter_lien(edit self, form: LienForm) {
  lien = form.read()
  var changed = copy @closing
  who = {
    if form.replaces is some(from) {
      changed.replace_lien(from, lien)
    } else {
      changed.add_lien(lien)
    }
  } catch e {
    is_a_cost = @closing.find_cost(lien.creditor) is not none
    fail match e {
      NameTaken(_) => name_taken(if is_a_cost { "A cost" } else { "Another claim" })
      OwedTooMuch(excess) => owed_too_much(excess)
    }
  }

  @adopt(changed)
  @select_creditor(who)
}
