// What's wrong with a line of an input file.
pub data Mistake { line: Size, message: Text }
