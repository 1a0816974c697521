// What the teacher has typed so far to change the rubric.
import unicode
import ./exam { Change }
import ./problem { Problem }
import ./question { Deduction, Points, no_credit_id, parse_points }

pub data Fields { fault: Text = "", cost: Text = "", comment: Text = "" }

// "No credit" is its own first half, so she has nothing to type for that.
pub type FirstHalf = typed(Fields) | kept(Deduction)

// A cost always starts empty. If it held the old 2, typing 3 would make it 23.
pub type Form =
  | reprice(id: Size, cost: Text)
  | split(id: Size, first: FirstHalf, second: Fields)
  | add(Fields)

pub fn Form.change(self) -> Change {
  match self {
    :reprice(id, cost) => :reprice(id, read_cost(cost))
    :split(id, first, second) => {
      if unicode.name_key(first.fault()) == unicode.name_key(second.fault) {
        fail Problem { message: "Give each half its own fault." }
      }

      :split(id, first.deduction(), second.deduction())
    }
    :add(fields) => :add(fields.deduction())
  }
}

pub fn FirstHalf.of(id: Size, whole: Deduction) -> FirstHalf {
  if id == no_credit_id { return :kept(whole) }
  :typed(Fields { fault: whole.fault, comment: whole.comment })
}

fn FirstHalf.fault(self) -> Str {
  match self {
    :typed(fields) => fields.fault
    :kept(whole) => whole.fault
  }
}

fn FirstHalf.deduction(self) -> Deduction {
  match self {
    :typed(fields) => fields.deduction()
    :kept(whole) => whole
  }
}

fn Fields.deduction(self) -> Deduction {
  fault = unicode.trim(@fault)
  if fault.is_empty() { fail Problem { message: "Name the fault." } }
  Deduction { fault, cost: read_cost(@cost), comment: unicode.trim(@comment) }
}

fn read_cost(text: Str) -> Points {
  parse_points(text) else fail Problem { message: "A cost is a whole number, such as 0 or 2." }
}
