// What's wrong with the input, and where.

// A `row` counts from 1. Some mistakes, such as a missing home, are in the `file` as a whole.
pub type Source = file | row(Int) | option(Text)

pub data Mistake { source: Source, message: Text }

pub fn Mistake.describe(self) -> Text {
  match @source {
    :file => @message
    :row(row) => "row {row}: {@message}"
    :option(option) => "{option}: {@message}"
  }
}
