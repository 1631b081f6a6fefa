// The five donkeys at a fair, in order. Each is less patient than the last, and pays more.
import ./round { Stake }
import ./stacks { Patience }

pub table Donkey | title: Str | patience: Patience | stake: Stake | motto: Str {
  clover         | "Clover"   | 7                  | 1            | "has all day"
  biscuit        | "Biscuit"  | 6                  | 2            | "is in no great hurry"
  plato          | "Plato"    | 5                  | 3            | "likes to see both sides"
  nettle         | "Nettle"   | 4                  | 5            | "missed lunch"
  duchess        | "Duchess"  | 3                  | 8            | "is never kept waiting"
}

pub fn Donkey.next(self) -> Donkey? {
  claim match result {
    some(next) => Int(next) == Int(self) + 1 and next.patience < @patience and next.stake > @stake
    none => Int(self) == 4
  }

  Donkey.all.get(Int(self) + 1)
}
