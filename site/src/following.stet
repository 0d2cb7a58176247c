// One raccoon can be followed. It then wears a name tag wherever it goes.
import ./cabinet
import ./cast { RaccoonId }
import ./spotlight

pub var followed: RaccoonId? = none

pub fn toggle(raccoon: RaccoonId) {
  @followed = if @followed == raccoon { none } else { raccoon }
  if @followed is none { return }
  cabinet.open_file(raccoon.diner)
  if spotlight.held != raccoon.diner { spotlight.open_iris() }
}
