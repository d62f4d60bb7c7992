// The ways that a run can fail. Each one holds the message for the user.
pub type Failure = no_clear_split(Text) | may_be_air(Text) | bad_input(Text) | write_failed(Text)
