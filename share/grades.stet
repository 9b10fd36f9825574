// The three grades that every batch of gari sifts into.

pub table Grade | label: Str {
  fine          | "Fine"
  medium        | "Medium"
  coarse        | "Coarse"
}

pub const max_stock = 10_000
pub const max_bags = 1_000_000 + max_stock  // the most batches of the most bags, and the most stock

// A grade's bags in a week.
pub type BagCount = Int where 0 <= it <= max_bags

// A grade's bags that a week has been given from the store.
pub type StockSize = Int where 0 <= it <= max_stock, "Enter from 0 to 10,000 bags."

// One value for each grade, such as a price or a number of bags.
pub data PerGrade<T> { fine: T, medium: T, coarse: T }

pub inline fn per_grade<T>(value_of: fn(Grade) -> T) -> PerGrade<T> {
  PerGrade { fine: value_of(:fine), medium: value_of(:medium), coarse: value_of(:coarse) }
}

pub fn PerGrade.get<T: Copy>(self, grade: Grade) -> T {
  match grade {
    :fine => @fine
    :medium => @medium
    :coarse => @coarse
  }
}

pub fn PerGrade.set<T>(edit self, grade: Grade, take value: T) {
  match grade {
    :fine => @fine = value
    :medium => @medium = value
    :coarse => @coarse = value
  }
}

// Most claims read a grade's value by `get`, as the code does, so only this would notice a mix-up.
pub proof fn each_grade_gets_its_own_value(values: PerGrade<Int>) {
  claim values.get(:fine) == values.fine
  claim values.get(:medium) == values.medium
  claim values.get(:coarse) == values.coarse
}
