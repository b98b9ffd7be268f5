// Why a run stops, and the exit code for each reason.

pub table Problem | exit_code: u8 {
  bad_content     | 1
  bad_argument    | 2
  output_lost     | 3
}

pub data Failure { problem: Problem, message: Text }

pub fn failure(problem: Problem, message: Str) -> Failure { Failure { problem, message } }
