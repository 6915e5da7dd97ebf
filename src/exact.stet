// Words for claims about exact numbers, of any size.

pub spec fn magnitude(x: Int) -> Int { max(x, -x) }

pub spec fn sign_of(x: Int) -> Int {
  if x > 0 { 1 } else if x < 0 { -1 } else { 0 }
}

pub spec fn ten_to(n: Int) -> Int { 10.power(n) }
