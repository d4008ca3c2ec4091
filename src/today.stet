// Where the machines stand today.

// `cell` is the number that people know the machine's cell by.
pub data Place { cell: Size, is_fixed: Bool }
