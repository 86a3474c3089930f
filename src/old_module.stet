// The older C module in legacy/. old_module.c answers the port.

import ./commands { Command }
import ./template { Mistake, Template }

// A field's content has a control character, which a template can't hold.
pub data Unsavable {}

pub port OldModule {
  // Returns the bytes of the template file.
  save(commands: [Command]) readonly -> List<u8> fails Unsavable

  read(source: [u8]) readonly -> Template fails Mistake
}
