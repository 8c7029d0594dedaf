// Why a run ends without its result, and the exit code that it then has.

pub table Failure | exit_code: u8 {
  bad_pattern     | 1
  bad_request     | 2
  lost_output     | 3
}

pub data Stop { failure: Failure, message: Text }
