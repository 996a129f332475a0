// How a command ends, and the exit code for each ending.

pub table Outcome | exit_code: u8 {
  sound           | 0
  flawed          | 1
  bad_input       | 2
  lost_output     | 3
  different       | 4
  left_ashore     | 5
}

// A command that can't do its job fails with this, and `main` prints the message.
pub data Failure { outcome: Outcome, message: Text }

pub fn bad_input(take message: Text) -> Failure { Failure { outcome: :bad_input, message } }
