// A problem with what the files hold, or with what was asked of them. It makes the exit code 1.
pub data Refused { message: Text }
