// Every reason that a caller can be given. Its name is the code that's sent.
pub table Refusal   | explanation: Str {
  // The connection closes after these.
  server_full       | "there's no room for another connection"
  idle              | "nothing has arrived for too long"
  line_too_long     | "the line is too long to be a command"
  unknown_command   | "that isn't a command"

  // The request is badly written.
  bad_arguments     | "the command has too few or too many words"
  bad_number        | "a number is malformed or out of range"
  unknown_device    | "there's no such device"
  unknown_action    | "that device has no such action"

  // The reports can't be given.
  other_run         | "that isn't the name of this run, so poll to start again"
  run_needed        | "that number may be from another run, so poll to start again"
  no_such_report    | "no report has that number yet"

  // The selections don't allow it.
  selected_by_other | "another caller has selected that equipment"
  not_selected      | "you hold no unexpired selection of that device"

  // The station doesn't allow it.
  automatic_mode    | "put the controller in manual mode first"
  already_so        | "the device is already in that state"
  moving            | "a mechanism is still moving"
  stuck             | "a mechanism is stuck between taps"
  end_of_range      | "there's no further tap in that direction"
  none_in_service   | "no transformer is in service"
  last_in_service   | "that's the only transformer in service"
  circulating_limit | "that could push circulating current past its limit"
}
