// What a run prints, for the tests that share it.
import server/scenarios { CommandResult }

pub const done_text = "The firewall's list matches the file.\n"

pub const room_text =
  "The firewall is short of room, so only the samples are protected on the way.\n"

pub const no_etag_text = "the firewall sent no strong ETag, so a step needs --allow-no-etag"
pub const partway_text = "The list may be partly changed. Run the command again to finish.\n"

pub fn stopped_partway(reason: Str, steps_left: Int) -> Text {
  "reorder: {reason}, with {steps_left.with_noun("step", "steps")} to go. {partway_text}"
}

pub fn long_wait_text(seconds: Int) -> Text {
  "the firewall asked for a wait of {seconds}s, which would end after the --time-limit"
}

pub fn refusal(exit_code: Int, reason: Str) -> CommandResult {
  CommandResult { exit_code, stderr: "reorder: {reason}. Nothing was changed.\n" }
}

pub fn differences_in(run: CommandResult) -> List<Text> {
  run.stdout.lines()
    .filter(
      line => line.words().first() is some("Added" | "Edited" | "Removed")
        or line.contains("order of")
    )
    .map(line => "{line}\n")
}
