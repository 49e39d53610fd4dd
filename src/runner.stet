// Takes a plan's steps on the live firewall, and reads the list back after each one.
import ./firewall { Firewall, Listing }
import ./output
import ./safety { Goal, Step }

pub data Stopped { reason: LogLine, may_have_changed: Bool }

pub fn carry_out(api: Firewall, goal: Goal, start: Listing, planned: [Step]) {
  var expected = copy start.rules, may_have_changed = false
  for step in planned {
    output.print_step(goal, step)
    match api.change(step) {
      :accepted => may_have_changed = true
      :refused(why) => fail Stopped {
        reason: "the firewall refused the step: {why}",
        may_have_changed,
      }
      :unknown(why) => fail Stopped { reason: "the reply was lost: {why}", may_have_changed: true }
    }

    step.apply(edit expected)
    live = api.read() catch e {
      fail Stopped { reason: "can't read the list: {e}", may_have_changed }
    }

    if live.rules != expected {
      fail Stopped { reason: "the list isn't what was expected", may_have_changed }
    }
  }
}
