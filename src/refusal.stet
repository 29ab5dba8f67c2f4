// Every reason that a caller can be given. Its name is the code that's sent.
pub table Refusal | explanation: Str {
  unknown_command | "that isn't a command"
  bad_arguments   | "the command has too few or too many words"
  bad_number      | "a number is malformed or out of range"
  line_too_long   | "the line is too long to be a command"
  server_full     | "there's no room for another connection"
}
