// The kinds of value that several of the generated tests draw.

pub type Day = Int where 1 <= it <= 31
pub type Hour = Int where 0 <= it < 24
pub type Discarded = Int where 0 <= it <= 12

pub table Level | mbps: Int {
  idle          | 0
  busy          | 450
  full          | 500
  burst         | 900
  flood         | 5000
}
