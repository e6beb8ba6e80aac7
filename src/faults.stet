// The coded reasons for refusing a line. Towns' own software may rely on the codes.

pub table Reason | code: Str {
  bad_character  | "E01"
  unknown_record | "E02"
  misaligned     | "E03"
  bad_number     | "E04"
  bad_name       | "E05"
  bad_sides      | "E06"
  empty_range    | "E07"
  misplaced      | "E08"
}

pub data Fault { reason: Reason, message: Text }

pub fn Fault.new(reason: Reason, take message: Text) -> Fault { Fault { reason, message } }

expect Set.of(Reason.all.map(reason => "{reason.code}")).size == Reason.all.size
