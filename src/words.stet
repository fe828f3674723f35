// How sizes and names are written on the screen.
import printf
import ./page_size { Allowance }

pub fn size(bytes: Int) -> Text { printf.format_size(bytes, :decimal) }

pub fn allowance(balance: Allowance) -> Text {
  match balance {
    :left(room) => "{size(room)} left"
    :over(excess) => "{size(excess)} over"
  }
}

expect allowance(:left(12_340)) == "12.3 kB left"
expect allowance(:over(1)) == "1 B over"
