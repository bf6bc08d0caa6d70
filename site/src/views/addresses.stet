// The addresses of a statement and of its later check. The rules go by a statement's position in
// its yacht's list, from 0. An address or a link shows its number, from 1.
import ../rules/yacht { Yacht }

pub fn statement_number(position: Size) -> Int { position + 1 }

// It's none if she has no statement of that number.
pub fn statement_position(yacht: Yacht, number: Int) -> Size? {
  if 1 <= number <= yacht.statements.size { number - 1 } else { none }
}

pub fn statement_address(id: Str, position: Size) -> Href {
  "/yachts/{id}/statements/{statement_number(position)}"
}

pub fn later_check_address(id: Str, position: Size) -> Href {
  "/yachts/{id}/statements/{statement_number(position)}/check"
}
