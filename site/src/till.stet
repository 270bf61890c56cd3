// The till: it names an item, takes a code, and says what that code rang up.
import icons { Icon }
import ../../share/item { Code, max_code_size }
import ../../src/drill { Feedback, Prompt }
import ./item_label { Picture }
import ./press_guard { PressGuard, Spot, spot_of }

// What the till says about the last answer.
type Reply = answered(Feedback) | not_counted(reason: Text)

fn is_miss(feedback: Feedback) -> Bool { feedback.outcome is not (:right | :learned | :remembered) }

fn asks_the_same(a: Prompt, b: Prompt) -> Bool { (a.item_id, a.name) == (b.item_id, b.name) }

// The cashier may have read the prompt and be looking at the keys, so neither a change to the list
// nor a check that falls due replaces it. The server then says whether it still counts.
fn to_show(shown: Prompt?, latest: Prompt?) -> Prompt? {
  read = shown else return latest
  next = latest else return read
  if next.number == read.number and not asks_the_same(next, read) { read } else { next }
}

// `next` is none while the produce list is empty.
pub view Till(next: Prompt?) {
  // Once someone starts typing, their prompt stays, even if it's answered in another tab.
  var held: Prompt? = none
  var reply: Reply? = none
  var last_shown: Prompt? = next
  var pressed: Spot? = none  // the button that has just brought a new prompt
  live shown = to_show(@last_shown, next)
  live prompt = if @held is none { @shown } else { @held }
  live miss = if @reply is some(:answered(feedback)) and is_miss(feedback) {
    feedback
  } else {
    none
  }

  task remember_what_is_shown {
    restart on @shown, @last_shown

    @last_shown = @shown
  }

  // The next prompt hasn't been read yet, so it can be the latest.
  fn go_on(take last_reply: Reply?) { (@held, @last_shown, @reply) = (none, none, last_reply) }

  fn submit(asked: Prompt, typed: Code?) {
    @held = asked
    feedback = await Server.drill.answer(asked, typed) catch refusal {
      if refusal.code != "not_due" { fail refusal }
      go_on(:not_counted(refusal.message))
      return
    }

    go_on(:answered(feedback))
  }

  if @prompt is not none or @reply is not none {
    <section class="till card" aria-label="Till">
      <div class="till-note" role="status"><Note reply={@reply}/></div>
      if @miss is some(feedback) {
        <Correction
          feedback={feedback}
          on.next={
            go_on(none)
            @pressed = value
          }
        />
      } else if @prompt is some(prompt) {
        <CodeEntry
          key="{prompt.number} {prompt.item_id} {prompt.name}"
          name={prompt.name}
          is_check={prompt.is_check}
          on.begin={@held = prompt}
          on.answer={await submit(prompt, value)}
          on.pass={
            await submit(prompt, none)
            if @miss is none { @pressed = value }
          }
        />
      }
      <PressGuard spot={edit @pressed}/>
    </section>
  }
}

view Note(reply: Reply?) {
  match reply {
    none => <p class="muted">"Type this item's code, and press Enter."</p>
    some(:not_counted(reason)) => <p class="warning">{reason}</p>
    some(:answered(feedback)) => <Verdict feedback={feedback}/>
  }
}

view Verdict(feedback: Feedback) {
  if feedback.is_repeat {
    <p class="warning">"You had already answered that prompt, so your first answer stands."</p>
  } else if feedback.outcome is :learned {
    <p class="success">
      <Icon name={icons.sparkles}/>"Right twice running. You know {feedback.name}!"
    </p>
  } else if feedback.outcome is :remembered {
    <p class="success">
      <Icon name={icons.badge_check}/>"Check passed. You've kept {feedback.name}!"
    </p>
  } else if feedback.outcome is :right {
    <p class="success"><Icon name={icons.check}/>"{feedback.name}: right."</p>
  } else {
    <p class="muted">"Take a moment to learn this one."</p>
  }
}

view CodeEntry(name: Str, is_check: Bool, on.begin, on.answer: Code, on.pass: Spot?) {
  var typed = ""
  var problem = ""

  fn set_typed(text: Str) {
    (@typed, @problem) = (text, "")
    on.begin()
    Window.focus("code")
  }

  // A slip that isn't a code at all doesn't count as an answer.
  fn enter() {
    if Code.of(Text(@typed.trim())) is some(code) {
      await on.answer(code)
    } else {
      @problem = "Type the code in digits, and then press Enter."
    }
  }

  <form data-never-store="" on.submit={await enter()}>
    <div class="till-display">
      if is_check { <span class="check-mark" id="check">"Check"</span> }
      <Picture name={name}/>
      <h2 id="prompt">{name}</h2>
      // The keypad below takes the place of a phone's own, which would cover the item.
      <input
        id="code"
        class="code"
        aria-label="Code"
        aria-describedby={if is_check { "check prompt" } else { "prompt" }}
        inputmode="none"
        autocomplete="off"
        maxlength={max_code_size}
        autofocus
        value={edit @typed}
        on.input={set_typed(value)}
      />
      if not @problem.is_empty() { <p role="alert">{@problem}</p> }
    </div>
    <Keypad
      on.digit={if @typed.size < max_code_size { set_typed("{@typed}{value}") }}
      on.clear={set_typed("")}
    />
    <button type="button" class="ghost" on.click={await on.pass(spot_of(event))}>
      "I don't know"
    </button>
  </form>
}

// The digits are laid out as on a till, with 7 at the top, so that the fingers learn the codes too.
view Keypad(on.digit: Int, on.clear) {
  <div class="keypad" role="group" aria-label="Keypad">
    for digit in [7, 8, 9, 4, 5, 6, 1, 2, 3] {
      <button type="button" tabindex="-1" on.click={on.digit(digit)}>"{digit}"</button>
    }
    <button type="button" tabindex="-1" class="word" on.click={on.clear()}>"Clear"</button>
    <button type="button" tabindex="-1" on.click={on.digit(0)}>"0"</button>
    <button class="primary word">"Enter"</button>
  </div>
}

view Correction(feedback: Feedback, on.next: Spot?) {
  live typed = feedback.typed else ""

  <div class="correction">
    <div class="mistake" id="mistake" class.passed={feedback.outcome is :passed}>
      match feedback.outcome {
        :charged_for(other) => {
          <p>"You typed {@typed}, so the customer would have been charged for"</p>
          <h2><Picture name={other}/>{other}</h2>
        }
        :no_such_code => {
          <p>"You typed {@typed}, so the customer would have been kept waiting."</p>
          <h2>"No item has that code"</h2>
        }
        else => <p>"Here it is. It will come up again soon."</p>
      }
    </div>
    <div class="till-display" id="right-code">
      <Picture name={feedback.name}/>
      <h2>{feedback.name}</h2>
      <p class="code">{feedback.code}</p>
    </div>
    <button
      class="primary"
      autofocus
      aria-describedby="mistake right-code"
      on.click={on.next(spot_of(event))}
    >
      "Next item"
    </button>
  </div>
}
