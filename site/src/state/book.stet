// The sheet that's open.
import locale
import time
import ../rules/make { Make }
import ../rules/recipes { Recipe }

pub var sheet = Recipe.tomme.sheet(today())
pub live worked = Make.of(@sheet)

pub fn today() -> time.Date { locale.local_date(Clock.now()) else time.date(Clock.now()) }
