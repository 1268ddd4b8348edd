// A set of moments, kept as its unbroken periods.

// It includes `from`, but not `to`.
pub data Period { from: Duration, to: Duration }

pub type Periods { pub readonly list: List<Period> = [] }

pub fn Periods.new() -> Periods { Periods {} }

// Periods are added in the order that they end, and each swallows those that it touches.
pub fn Periods.add(edit self, from: Duration, to: Duration) {
  require from < to
  require @list.is_empty() or @list[@list.size - 1].to <= to

  var start = from
  while @list.last() is some(last) and last.to >= start {
    start = min(start, last.from)
    _ = @list.pop()
  }

  @list.push(Period { from: start, to })
}
