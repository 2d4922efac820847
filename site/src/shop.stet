// The page's state. The table's filters aren't here, so no figure below can depend on them.
import locale
import time { Date }
import ./rules/rows { rows_of }
import ./rules/sample
import ./rules/sets { sets_of }

pub var rack = sample.crowded_rack(today())

pub live rows = rows_of(@rack)
pub live sets = sets_of(@rack)

pub fn today() -> Date { locale.local_date(Clock.now()) else time.date(Clock.now()) }
