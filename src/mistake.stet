// Something wrong with one category. The parser adds the number of its line.
pub data Mistake { message: Text }

pub fn refuse(take message: Text) -> never { fail Mistake { message } }
