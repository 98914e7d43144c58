// The state of the interface, and what the officer can do to it. There are no ports here.
import ./money { Amount }

// What has the keyboard, if the main screen doesn't.
pub type Prompt = price(typed: Text)

pub data App {
  price: Amount? = none,
  prompt: Prompt? = none,
  // Why the prompt's last answer was refused.
  refusal: Text = "",
}

pub fn App.ask_for_price(edit self) { @prompt = :price("") }

pub fn App.close_prompt(edit self) {
  @prompt = none
  @refusal = ""
}

// Acts on the prompt's answer. If that's refused, the prompt stays open and says why.
pub fn App.submit(edit self) {
  :price(typed) = @prompt else return
  @price = money.parse(typed) else {
    @refusal = "Write the price in dollars and cents, like 250,000.00."
    return
  }

  @close_prompt()
}
