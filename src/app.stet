// The state of the interface, and what the officer can do to it. There are no ports here.
import ./closing { Closing }
import ./forms { LienForm, Refusal }

// What has the keyboard, if the main screen doesn't.
pub type Prompt = price(Text) | lien(LienForm)

pub type Notice = done(Text) | refused(Text)

pub data App {
  closing: Closing = Closing(),
  // The selected rung of the ladder.
  rung: Size = 0,
  prompt: Prompt? = none,
  // What came of the last key.
  notice: Notice? = none,
}

pub fn App.selected_creditor(self) -> Size? { @closing.ladder().rungs.get(@rung)?.who }

fn App.select_creditor(edit self, who: Size) {
  @rung =
    @closing.ladder().rungs.find_where(rung => rung.who == who) else panic("each claim has a rung")
}

pub fn App.start_correcting(edit self) {
  who = @selected_creditor() else return
  @prompt = :lien(LienForm.correcting(who, @closing.liens[who]))
}

pub fn App.remove_claim(edit self) {
  who = @selected_creditor() else return
  @notice = :done("Removed {@closing.liens[who].creditor}.")
  @closing.remove_lien(who)
}

// Acts on the prompt's answer. If that's refused, the prompt stays open and says why.
pub fn App.submit(edit self) {
  prompt = @prompt else return
  @answer(prompt) catch refusal {
    @notice = :refused(refusal.message)
    return
  }

  @prompt = none
}

fn App.answer(edit self, prompt: Prompt) {
  match prompt {
    :price(typed) => @closing.price = forms.read_amount(typed, "price")
    :lien(form) => @enter_lien(form)
  }
}

fn App.enter_lien(edit self, form: LienForm) {
  lien = form.read()
  who = {
    if form.replaces is some(from) {
      @closing.replace_lien(from, lien)
    } else {
      @closing.add_lien(lien)
    }
  } catch _ {
    fail Refusal { message: "Another claim has that name. Add a word to tell them apart." }
  }

  @select_creditor(who)
}
