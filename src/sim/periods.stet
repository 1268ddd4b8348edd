// A set of moments, kept as its unbroken periods.

// It includes `from`, but not `to`.
pub data Period { from: Duration, to: Duration }

pub type Periods { pub readonly list: List<Period> = [] }
  // None is empty, they're in order, and they never touch.
  claim every period in @list { period.from < period.to }
  claim every at in 1..@list.size { @list[at - 1].to < @list[at].from }

pub spec fn Periods.has(self, time: Duration) -> Bool {
  any period in @list { period.from <= time < period.to }
}

pub fn Periods.new() -> Periods { Periods {} }

// Periods are added in the order that they end, and each swallows those that it touches.
pub fn Periods.add(edit self, from: Duration, to: Duration) {
  require from < to
  require @list.is_empty() or @list[@list.size - 1].to <= to
  claim every time: Duration { @has(time) == ((old self).has(time) or from <= time < to) }

  var start = from
  while @list.last() is some(last) and last.to >= start {
    start = min(start, last.from)
    _ = @list.pop()
  }

  @list.push(Period { from: start, to })
}
