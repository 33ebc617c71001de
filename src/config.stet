// What the command line chooses about a translation.
pub data Config { has_markup: Bool = false }
