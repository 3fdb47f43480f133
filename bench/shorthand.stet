// Short ways to write times and facts, which the tests, the benchmarks and test/scale.stet share.

import fragments { Fact }

pub fn at(second: Int) -> Moment { Moment.from_seconds(second) }

pub fn held(number: Int) -> Fact { :held(:number(number)) }

pub fn set(number: Int) -> Fact { :set(:number(number)) }

pub fn changed(before: Int, after: Int) -> Fact { :changed(:number(before), :number(after)) }
