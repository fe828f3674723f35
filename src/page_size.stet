// How a page measures up to its budget.

pub type Allowance = left(Int) | over(Int)

pub data PageSize { bytes: Size, budget: Size }

pub fn PageSize.allowance(self) -> Allowance {
  // A page can grow by what's left and still fit, and one that's over has to lose just that much.
  claim match result {
    :left(room) => room >= 0 and @bytes + room == @budget
    :over(excess) => excess > 0 and @bytes - excess == @budget
  }

  if @bytes > @budget { :over(@bytes - @budget) } else { :left(@budget - @bytes) }
}

expect PageSize { bytes: 100, budget: 100 }.allowance() == :left(0)
expect PageSize { bytes: 101, budget: 100 }.allowance() == :over(1)
