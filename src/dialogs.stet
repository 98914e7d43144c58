// The dialogs that ask for something to be typed.
import extra/term_ui as ui
import ./app { App, Prompt, lifted, limited }
import ./closing { Closing, Standing }
import ./forms { CostForm, LienForm, LiftForm, RangeForm }
import ./money
import ./sellers { max_sellers }
import ./styles
import ./waterfall { Agreement }
import ./wording

const label_width = 14
const max_choices = 6
const max_explained = 4

pub fn show(edit app: App) {
  heading = title(app.prompt else return, app.closing)
  ui.dialog("prompt", heading, width: :fixed(78), () => ui.column(padding: (1, 0), () => {
    edit prompt = app.prompt else return
    if fields(edit prompt, app.closing) { app.submit() }
    if ui.is_pressed(:escape) { app.prompt = none }

    ui.label("")
    if app.notice is some(:refused(why)) {
      ui.text(why, style: styles.bad)
    } else if app.prompt is some(open) {
      preview(open, app.closing)
    }

    ui.label("Enter accepts, and Esc cancels.", style: styles.dim)
  }))
}

fn title(prompt: Prompt, closing: Closing) -> Text {
  match prompt {
    :price(_) => "Expected sale price"
    :date(_) => "Closing date"
    :sellers(_) => "Number of sellers"
    :cost(form) => if form.replaces is none { "Add a cost" } else { "Edit a cost" }
    :lien(form) => if form.replaces is none { "Add a claim" } else { "Edit a claim" }
    :lift(form) => "Lift {closing.name(form.lifted)}"
    :range(_) => "Prices to compare"
    :limit(at, _) => wording.parties(closing, closing.agreements[at])
  }
}

// Returns true when Enter is pressed in a field that ends the form.
fn fields(edit prompt: Prompt, closing: Closing) -> Bool {
  match edit prompt {
    :price(typed) => field("Price", edit typed, "dollars and cents")
    :date(typed) => field("Date", edit typed, "YYYY-MM-DD, or leave empty to clear it")
    :sellers(typed) => field("Sellers", edit typed, "1 to {max_sellers}, who own equal parts")
    :cost(form) => cost_fields(edit form)
    :lien(form) => lien_fields(edit form)
    :lift(form) => lift_fields(edit form, closing)
    :range(form) => range_fields(edit form)
    :limit(_, typed) => limit_field(edit typed)
  }
}

fn range_fields(edit form: RangeForm) -> Bool {
  if field("Lowest", edit form.low, "dollars and cents") { ui.focus("Highest") }
  field("Highest", edit form.high, "dollars and cents")
}

fn lift_fields(edit form: LiftForm, closing: Closing) -> Bool {
  ui.row(() => {
    ui.label("Above ↑↓", width: :fixed(label_width))
    (count, chosen) = (form.above.size, form.choice)
    height: ui.Length = :at_most(max_choices)
    form.choice = ui.list("above", count, chosen, takes_focus: false, height: height, at => {
      ui.text(closing.name(form.above[at]), style: styles.highlight(at == chosen), width: :fit)
    })
  })

  limit_field(edit form.limit)
}

fn limit_field(edit typed: Text) -> Bool {
  field("Limit", edit typed, "leave empty to lift the whole claim")
}

// Says what Enter would do to an agreement, before it's done.
fn preview(prompt: Prompt, closing: Closing) {
  {
    match prompt {
      :lift(form) => show_effect(closing, lifted(closing, form), closing.agreements.size)
      :limit(at, typed) => show_effect(closing, limited(closing, at, typed), at)
      :price(_) | :date(_) | :sellers(_) | :cost(_) | :lien(_) | :range(_) => {}
    }
  } catch refusal {
    ui.text(refusal.message, style: styles.dim)
  }
}

// Compares the closing before and after a change to the agreement at this position.
fn show_effect(before: Closing, after: Closing, at: Size) {
  if after.contradictions().first_where(each => each.agreements.has(at)) is some(found) {
    return ui.text(wording.contradiction(after, found), style: styles.bad)
  }

  agreement = after.agreements[at]
  standings = after.standings()
  if standings is some(all) and all[at] is :not_needed {
    ui.text("That much is ahead already, so this agreement isn't needed.")
  } else {
    ui.text("{after.name(agreement.yielder)} has to sign. No third party's payout changes.")
  }

  show_payouts(before, after, agreement)
  settled = standings else return
  if after.repeated_limits(settled, at) is some(same) {
    ui.text(wording.limits_add_up(after, same), style: styles.warning)
  }

  show_newly_overtaken(before, after, settled)
}

fn show_payouts(before: Closing, after: Closing, agreement: Agreement) {
  (some(had), some(has)) = (before.expected_payouts(), after.expected_payouts()) else return
  for who in [agreement.lifted, agreement.yielder] {
    ui.row(gap: 2, () => {
      ui.text(after.name(who), width: :fill)
      ui.label("{money.dollars(had.creditors[who])} → {money.dollars(has.creditors[who])}")
    })
  }
}

fn show_newly_overtaken(before: Closing, after: Closing, standings: [Standing]) {
  earlier = before.standings() else []
  var newly = List<Size>()
  for at, standing in standings {
    if standing is :overtaken and earlier.get(at) != some(:overtaken) { newly.push(at) }
  }

  if newly.is_empty() { return }
  ui.text("{wording.numbered(newly)} would be overtaken.", style: styles.warning)

  // A line for each of many would squeeze the choices out of the dialog.
  if newly.size > max_explained { return }
  for at in newly { ui.text(wording.out_of_turn(after, after.agreements[at])) }
}

fn cost_fields(edit form: CostForm) -> Bool {
  if field("Name", edit form.name, "what it's for") { ui.focus("Amount") }
  field("Amount", edit form.charge, "dollars and cents, or a percentage of the price, like 2.5%")
}

fn lien_fields(edit form: LienForm) -> Bool {
  if field("Creditor", edit form.creditor, "who is owed") { ui.focus("Amount") }
  if field("Amount", edit form.amount, "dollars and cents") { ui.focus("Recorded") }
  is_entered = field("Recorded", edit form.recorded, "YYYY-MM-DD")

  ui.label("")
  ui.label("If the payoff letter gives interest, Tab or ↓ goes on to:", style: styles.dim)
  if field("Per day", edit form.per_day, "dollars and cents") { ui.focus("Good through") }
  field("Good through", edit form.good_through, "YYYY-MM-DD") or is_entered
}

// Returns true when Enter is pressed.
fn field(name: Str, edit value: Text, hint: Str) -> Bool {
  var is_entered = false
  ui.row(() => {
    style = if ui.has_focus(name) { ui.theme().focus } else { styles.plain }
    ui.label(name, style: style, width: :fixed(label_width))
    is_entered = ui.text_input(name, edit value, placeholder: hint)
  })

  is_entered
}
