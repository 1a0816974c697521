// What the teacher has typed so far to change the rubric.
import unicode
import ./exam { Change }
import ./problem { Problem }
import ./question { Deduction, Points, no_credit_id, parse_points }

pub data Fields { fault: Text = "", cost: Text = "", comment: Text = "" }

// A cost always starts empty. If it held the old 2, typing 3 would make it 23.
pub type Form =
  | reprice(id: Size, cost: Text)
  | split(id: Size, first: Fields, second: Fields)
  | split_no_credit(whole: Deduction, other: Fields)
  | add(Fields)

pub fn Form.change(self) -> Change {
  match self {
    :reprice(id, cost) => :reprice(id, read_cost(cost))
    :split(id, first, second) => {
      refuse_same_fault(first.fault, second.fault)
      :split(id, first.deduction(), second.deduction())
    }
    :split_no_credit(whole, other) => {
      refuse_same_fault(whole.fault, other.fault)
      :split(no_credit_id, whole, other.deduction())
    }
    :add(fields) => :add(fields.deduction())
  }
}

fn refuse_same_fault(first: Str, second: Str) {
  if unicode.name_key(first) == unicode.name_key(second) {
    fail Problem { message: "Give each half its own fault." }
  }
}

fn Fields.deduction(self) -> Deduction {
  fault = unicode.trim(@fault)
  if fault.is_empty() { fail Problem { message: "Name the fault." } }
  Deduction { fault, cost: read_cost(@cost), comment: unicode.trim(@comment) }
}

fn read_cost(text: Str) -> Points {
  parse_points(text) else fail Problem { message: "A cost is a whole number, such as 0 or 2." }
}
