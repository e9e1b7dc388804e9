import ./places { Register }
import ./switchboard { Switchboard }

const ann: Address = 1

with Board = Switchboard.new(), Places = Register.new(160, 1 << 30)

test "a code that's taken is drawn again, with a new ticket" {
  Board.open.answer_next(:taken)
  hold = hold_new_code(ann)
  [first, second] = Board.open.calls else panic("expected two tries")
  expect first.args.code != hold.code and first.args.ticket != hold.ticket
  expect second.args.code == hold.code and Board.is_waiting(hold.code)
}

test "an opener is refused as busy when there's no room for a meeting" {
  Board.open.answer_next(:full)
  expect hold_new_code(ann) fails :busy
  expect Refusal.busy.line() == "error busy try again later\n"
}
