// What's kept in the browser: the work at each house, and what it has earned.
import json { Json }
import ./call_out
import ./diary { Move }
import ./job { Job }
import ./judging/awards { Award }
import ./visits { Visit }

pub table Address | title: Str {
  cottage         | "Wren Cottage"
  alder_road      | "14 Alder Road"
  bakery          | "The Old Bakery"
  call_out        | "Call-out"
}

// Saved work has older names for these two houses.
pub Address is Json {
  alder_road as "semi"
  bakery as "townhouse"
}

pub data Record { moves: List<Move> = [], award: Award = :unearned }

fn Record.is_blank(self) -> Bool {
  // The page discards a blank record without asking.
  claim if result { @moves.is_empty() and @award == :unearned }

  self == Record {}
}

pub data Progress {
  address: Address = :cottage,
  call_out_number: call_out.Number = 1,
  records: Map<Address, Record> = Map(),
  // How many changes have been saved. Time passing isn't one.
  revision: Int = 0,
}

pub Progress is Json

pub fn Progress.job(self) -> Job { diary.replay(@visit(), @record_at(@address).moves) }

// The number of the house that `job` gives. A set house has none.
pub fn Progress.house_number(self) -> call_out.Number? {
  claim (result is none) == (@address != :call_out)
  claim if @visit() returns shown {
    if result is some(number) { identical(shown, call_out.visit(number)) }
  }

  if @address == :call_out { @call_out_number } else { none }
}

pub fn Progress.record_at(self, address: Address) -> Record { @records.get(address) else Record {} }

// Every other house has the work and the award that it had.
pub spec fn Progress.differs_only_at(self, was: Progress, changed: Address) -> Bool {
  (changed == :call_out or @call_out_number == was.call_out_number)
    and (every other: Address {
      other == changed or @record_at(other) == was.record_at(other)
    })
}

pub fn Progress.note(edit self, move: Move) {
  claim @differs_only_at(old self, old @address)
  claim @record_at(@address).award == old @record_at(@address).award

  diary.write(edit @here().moves, move)
}

pub fn Progress.start_over(edit self) {
  claim @differs_only_at(old self, old @address)
  claim @record_at(@address).moves.is_empty()
  claim @record_at(@address).award == old @record_at(@address).award

  @here().moves.clear()
}

// The call-out that "New house" opens.
pub fn Progress.next_call_out(self) -> call_out.Number {
  claim result == if @call_out_number == 9999 { 1 } else { @call_out_number + 1 }

  @call_out_number % call_out.last_number + 1
}

// Only one call-out is kept, so any other takes its place.
pub fn Progress.open_call_out(edit self, number: call_out.Number) {
  spec is_his_own = number == old @call_out_number
  claim @house_number() == number
  claim @record_at(:call_out) == if is_his_own { old @record_at(:call_out) } else { Record {} }
  claim @differs_only_at(old self, :call_out)

  // A new house starts with none of the last one's work, and has to earn its own award.
  claim if number == old @next_call_out() {
    @record_at(:call_out).moves.is_empty() and @record_at(:call_out).award == :unearned
  }

  // What the page does without asking costs no house its work or its award.
  claim if old @loses_nothing_by_opening(number) {
    every place: Address { @record_at(place) == old @record_at(place) }
  }

  if number != @call_out_number { @records[:call_out] = Record {} }
  @address = :call_out
  @call_out_number = number
}

// The page opens such a call-out without asking.
pub fn Progress.loses_nothing_by_opening(self, number: call_out.Number) -> Bool {
  number == @call_out_number or @record_at(:call_out).is_blank()
}

// A worse try never takes an award away.
pub fn Progress.earn(edit self, award: Award) {
  spec earned = old @record_at(@address).award
  spec is_worse =
    earned == :two_stars or award == :unearned or (earned, award) == (:one_star, :tick)
  claim @record_at(@address).award == if is_worse { earned } else { award }
  claim @differs_only_at(old self, old @address)

  edit record = @here()
  if Int(award) > Int(record.award) { record.award = award }
}

fn Progress.here(edit self) -> edit Record { @records.get_or_insert(@address, Record {}) }

fn Progress.visit(self) -> Visit {
  match @address {
    :cottage => visits.cottage()
    :alder_road => visits.alder_road()
    :bakery => visits.bakery()
    :call_out => call_out.visit(@call_out_number)
  }
}
