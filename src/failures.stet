// Why a run stops.

pub data Failure { kind: FailureKind, message: Text }

pub table FailureKind | exit_code: u8 {
  bad_export          | 1
  bad_argument        | 2
  write_failed        | 3
}
