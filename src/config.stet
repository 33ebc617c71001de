// What the command line chooses about a translation.
import ./padding { Pad }

pub data Config { has_markup: Bool = false, pad: Pad = padding.tilde }
