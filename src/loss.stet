// The exact part of a holding's value that a decline took. Losses of different funds compare.
import big
import ./history { History }
import ./summary { Fall }

pub type Percent = Decimal(4) where it >= 0

const everything: Percent = 100

pub type Loss { before: big.Integer, after: big.Integer }

pub fn Loss.new(fund: History, fall: Fall) -> Loss {
  Loss { before: fund.value(fall.peak), after: fund.value(fall.trough) }
}

pub fn Loss.zero() -> Loss {
  Loss { before: big.Integer.from_int(1), after: big.Integer.from_int(1) }
}

pub fn Loss.is_smaller(self, other: Loss) -> Bool {
  @after.mul(other.before).compare(other.after.mul(@before)) > 0
}

pub fn Loss.exceeds(self, limit: Percent) -> Bool {
  @before.sub(@after).mul_int(everything.units).compare(@before.mul_int(limit.units)) > 0
}

// This is rounded, so it's only for printing.
pub fn Loss.percent(self) -> F64 {
  @before.sub(@after).mul_int(100).divide_to_float(@before) else panic("a loss is under 100%")
}
