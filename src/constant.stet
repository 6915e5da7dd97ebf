// The numbers that can be asked about.
import ./pi
import ./rational { Rational }
import ./series { Series }

pub type Constant = pi | sum(Series)

pub const e = Constant.sum(Series.known("1/n"))

pub fn Constant.series(self) -> Series {
  match self {
    :pi => pi.chudnovsky
    :sum(series) => series
  }
}

// What's asked about: a constant, with a fraction added to it.
pub data Total { constant: Constant, addend: Rational }
