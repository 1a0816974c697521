// What the teacher does at the keyboard, so that a test needn't spell out her keys.

pub type Action =
  // All three are Enter, which opens a question in the overview and confirms an answer's ticks.
  | open
  | confirm
  | open_or_confirm
  // Both press the deduction's key.
  | tick(Size)
  | untick(Size)
  // Presses the deduction's key twice, which chooses it and leaves its tick as it was.
  | choose(Size)
  | up
  | down
  | left
  | right
  | page_down
  | space
  | escape
  | backspace
  | keep_first_mark
  | use_second_mark
  | write_feedback
  | quit
  | ctrl_c
  | unused_key
  // These open a form, and fill in one of its fields at a time.
  | start_reprice
  | start_split
  | start_add
  | clear_field
  | fill_in(Text)
  // These go through a whole form, and type no comments. A `split_off` leaves the first half's
  // fault as the form offers it.
  | reprice(cost: Int)
  | split(first_fault: Text, first_cost: Int, second_fault: Text, second_cost: Int)
  | split_off(first_cost: Int, second_fault: Text, second_cost: Int)
  | split_no_credit(fault: Text, cost: Int)
  | add(fault: Text, cost: Int)

pub fn keys_of(actions: [Action]) -> Text { actions.map(action => action.keys()).join("") }

fn Action.keys(self) -> Text {
  match self {
    :open | :confirm | :open_or_confirm => "\r"
    :tick(id) | :untick(id) => deduction_key(id)
    :choose(id) => deduction_key(id).repeat(2)
    :up => "\x1b[A"
    :down => "\x1b[B"
    :left => "\x1b[D"
    :right => "\x1b[C"
    :page_down => "\x1b[6~"
    :space => " "
    :escape => "\x1b"
    :backspace => "\x7f"
    :keep_first_mark => "k"
    :use_second_mark => "u"
    :write_feedback => "f"
    :quit => "q"
    :ctrl_c => "\x03"
    :unused_key => "x"
    :start_reprice => "r"
    :start_split => "s"
    :start_add => "n"
    :clear_field => "\x15"
    :fill_in(text) => "{text}\r"
    :reprice(cost) => "r{cost}\r"
    :split(first, first_cost, second, second_cost) =>
      "s\x15{fields(first, first_cost)}{fields(second, second_cost)}"
    :split_off(first_cost, second, second_cost) =>
      "s{fields("", first_cost)}{fields(second, second_cost)}"
    :split_no_credit(fault, cost) => "s{fields(fault, cost)}"
    :add(fault, cost) => "n{fields(fault, cost)}"
  }
}

fn deduction_key(id: Size) -> Text { id.to_radix(36, 1).upper_ascii() }

// A deduction's fault, its cost and no comment.
fn fields(fault: Str, cost: Int) -> Text { "{fault}\r{cost}\r\r" }
