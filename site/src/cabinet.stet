// What's in the case files, and whose file is open.
import ./cast { DinerId }
import ./day
import ./dossier
import ./film
import ./finish { finish_of }

pub var open_id: DinerId = 0

// These go by all the buns, even those that the lanes don't count yet.
pub live rounds = day.rounds_through(film.furthest, film.order, film.buns)
pub live frames = dossier.frames(@open_id, @rounds)
pub live latest = @rounds[Int(film.furthest)]
pub live finishes = @latest.stacks.map(stack => finish_of(stack.id, @latest))

pub fn open_file(id: DinerId) { @open_id = id }
