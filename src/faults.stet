// The coded reasons for refusing a line. Towns' own software may rely on the codes.

pub table Reason   | code: Str {
  bad_character    | "E01"
  unknown_record   | "E02"
  misaligned       | "E03"
  bad_number       | "E04"
  bad_name         | "E05"
  bad_sides        | "E06"
  empty_range      | "E07"
  misplaced        | "E08"
  range_as_name    | "E09"
  no_header        | "E10"
  no_trailer       | "E11"
  wrong_trailer    | "E12"
  wrong_count      | "E13"
  unknown_town     | "E20"
  already_applied  | "E21"
  out_of_turn      | "E22"
  unknown_zone     | "E30"
  not_in_guide     | "E31"
  wrong_zone       | "E32"
  removed_twice    | "E33"
  unknown_street   | "E34"
  renamed_twice    | "E35"
  old_name         | "E36"
  number_too_high  | "E37"
  unknown_new_town | "E38"
  zone_redefined   | "E39"
  two_zones        | "E40"
  coverage_lost    | "E41"
  shared_address   | "E42"
}

pub data Fault { reason: Reason, message: Text }

pub fn Fault.new(reason: Reason, take message: Text) -> Fault { Fault { reason, message } }

pub data Rejection { line: Size, fault: Fault }

// The line number of a fault that's in no one line.
pub const whole_file = 0

pub fn Rejection.new(line: Size, reason: Reason, take message: Text) -> Rejection {
  Rejection { line, fault: Fault { reason, message } }
}

pub data Rejected { rejections: List<Rejection> } where not rejections.is_empty()

pub fn Rejected.only(line: Size, reason: Reason, take message: Text) -> Rejected {
  Rejected { rejections: [Rejection(line, reason, message)] }
}

pub fn Rejected.all(rejections: [Rejection]) -> Rejected {
  Rejected { rejections: rejections.sorted_by(each => each.line) }
}

pub fn reject_if_any(rejections: [Rejection]) {
  claim succeeds == rejections.is_empty()

  if not rejections.is_empty() { fail Rejected.all(rejections) }
}

pub fn Rejected.file(self) -> Text {
  @rejections
    .map(each => "{each.fault.reason.code} {each.line.zero_pad(7)} {each.fault.message}\n")
    .join("")
}

expect Set.of(Reason.all.map(reason => "{reason.code}")).size == Reason.all.size
