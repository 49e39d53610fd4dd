// Why the command stopped, and what it tells the user about the list.

pub table Cause       | exit_code: u8 | outcome: LogLine {
  no_plan             | 1             | "Nothing was changed."
  bad_input           | 2             | "Nothing was changed."
  stopped_unchanged   | 3             | "Nothing was changed."
  stopped_partway     | 4             | "The list may be partly changed. Run the command again to finish."
  edited_with_base    | 4             | "The list may be partly changed. Take a fresh export with --export."
  edited_without_base | 4             | "The list may be partly changed. Running again will undo the edit unless it's first put into RULES."
  started_off_plan    | 5             | "Nothing was changed."
}

pub data Failure { cause: Cause, reason: LogLine }

// Every cause but these three is reported with "Nothing was changed".
pub spec fn says_nothing_changed(cause: Cause) -> Bool {
  cause is not :stopped_partway | :edited_with_base | :edited_without_base
}
